# How to sing each English word, and any Korean word that the rules get wrong.
#
#   WORD = PART...
#
# Each block is a syllable. If a word is split over several notes, each note takes one part.
baby = 베이 비
i'm = 아임
in = 인

# Small Latin letters replace a part's first opening or its last ending. mouths.txt has their shapes.
love = 러v
forever = f오 레 v어

# The rules alone would give 마섭써.
맛없어 = 마덥써
