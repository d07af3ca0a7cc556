@character Vera
@character Ash
@fact new will

@scene 1931-10-04 09:00 The study
@present Vera
Vera read the Colonel's new will, and locked it away.
@witness new will

@scene 1931-10-04 13:00 Lunch
@present Vera, Ash
"So he cut me out," said Ash.
@says Ash: new will
