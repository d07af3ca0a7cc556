# Chapter 1

@scene 1931-10-04 09:00 The breakfast room
@present Vera, Ash, Mrs Pike

"I never left the house," said Ash. "You may ask my boots."
@lies Ash: wet boots

Half a railway ticket lay under the toast rack.
@witness Vera: torn ticket

"And in the boathouse, of all places," sighed Mrs Pike.
@says Mrs Pike: in the boathouse

Vera read the paper from the Colonel's desk, and put it away without a word.
@hidden witness Vera: new will
