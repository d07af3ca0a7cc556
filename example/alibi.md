@character Dunn
@character Ash
@fact no trains
@falsehood on the train: Ash caught the 9.15
@refutes no trains: on the train

@scene 1934-03-03 10:00 The hall
@present Dunn, Ash
@witness Ash: no trains
@lies Ash: on the train

@scene 1934-03-03 12:00 The station
@present Dunn
@witness no trains

@scene 1934-03-03 14:00 The inn
@present Dunn
Dunn crossed Ash off his list.
@acts Dunn: on the train
