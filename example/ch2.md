# Chapter 2

@scene 1931-10-03 23:55 Flashback: the scullery
@present Mrs Pike

The night before, Mrs Pike had found Mr Ash's boots standing in a puddle.
@witness wet boots

@scene 1931-10-04 18:00 The library
@present Vera, Ash, Mrs Pike

"Sopping, they were," whispered Mrs Pike.
@says Mrs Pike to Vera: wet boots

"Then it was you, Mr Ash," said Vera.
@deduces Vera: ash did it
