// Casts and chapters that the tests of several subjects share.

pub const cast = """
  @character Ann
  @character Bob
  @clue boots: The boots were wet
  @clue will
  @fact killer: Bob did it
  @deduction killer: boots, will
  """

pub const fair_chapter = """
  @scene 1931-10-03 21:00
  @present Ann, Bob
  @witness Bob: boots, will
  @lies Bob: boots
  @says Bob: boots, will
  @deduces Ann: killer
  """

pub const alibi_cast = """
  @character Hale
  @character Dunn
  @character Julian
  @character Maid
  @fact at the house: Julian was at the house at ten
  @clue no trains
  @clue quarrel
  @falsehood on the train: Julian caught the 9.15
  @falsehood cora did it
  @refutes at the house: on the train, cora did it
  @refutes no trains: on the train
  @deduction cora did it: quarrel, on the train
  @offstage 1934-03-02 22:00 The murder
  @present Julian
  @witness at the house
  """

pub const alibi_told = """
  @scene 1934-03-03 08:00 The hall
  @present Julian, Maid
  @lies Julian: on the train
  @scene 1934-03-03 10:00 The kitchen
  @present Hale, Dunn, Maid
  @says Maid: on the train
  @witness quarrel
  @deduces Dunn: cora did it
  """

pub const alibi_broken = """
  @scene 1934-03-03 12:00 The station
  @present Dunn
  @witness no trains
  @scene 1934-03-03 14:00 The inn
  @present Dunn, Hale
  @acts Dunn: on the train
  @says Dunn: cora did it
  @deduces Dunn: cora did it
  @deduces Hale: cora did it
  """

pub const inquest_cast = """
  @character Hale
  @character Dunn
  @character Maid
  @fact body
  @fact new will
  """

pub const trains_cast = """
  @character Hale
  @character Dunn
  @character Maid
  @fact no trains
  @fact at the house
  @falsehood alibi
  @refutes at the house: alibi
  @refutes no trains: alibi
  """
