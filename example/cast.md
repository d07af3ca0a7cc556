# Death at Marsh End

@character Vera
@character Ash
@character Mrs Pike

@clue wet boots: Ash's boots were wet at midnight
@clue new will: The Colonel meant to cut Ash out
@clue torn ticket: Half a ticket to Calais
@fact in the boathouse: The Colonel drowned in the boathouse
@fact ash did it: Ash killed the Colonel

@deduction ash did it: wet boots, in the boathouse, new will

@offstage 1931-10-03 23:00 The murder
@present Ash
@witness in the boathouse, ash did it, wet boots
