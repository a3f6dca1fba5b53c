# The mouth shape for each Korean letter. A dash means that the letter doesn't show.

# The shapes in which the lips meet.
closure M

opening ㅁ ㅂ ㅃ ㅍ = M
opening ㄴ ㄷ ㄸ ㅌ ㄹ = N
opening ㅅ ㅆ ㅈ ㅉ ㅊ = S
opening ㄱ ㄲ ㅋ = K
opening ㅇ ㅎ = -

vowel ㅏ = A
vowel ㅓ = EO
vowel ㅐ ㅔ = E
vowel ㅗ = O
vowel ㅜ = U
vowel ㅡ = EU
vowel ㅣ = I

# With two shapes, the first is a glide and the second is the main vowel.
vowel ㅑ = I A
vowel ㅕ = I EO
vowel ㅒ ㅖ = I E
vowel ㅛ = I O
vowel ㅠ = I U
vowel ㅘ = U A
vowel ㅝ = U EO
vowel ㅙ ㅚ ㅞ = U E
vowel ㅟ = U I
vowel ㅢ = EU I

ending ㅁ ㄻ ㅂ ㅄ ㅍ ㄿ = M
ending ㄴ ㄵ ㄶ ㄷ ㅌ ㅅ ㅆ ㅈ ㅊ ㅎ ㄹ ㄼ ㄽ ㄾ ㅀ = N
ending ㄱ ㄲ ㄳ ㄺ ㅋ ㅇ = K

# The Latin letters that words.txt spells with.
opening f v = F
ending f v = F

# What to show for a shape that a character lacks, best first.
substitute EO = O A
substitute EU = I U
substitute E = I A
substitute U = O
substitute S = I
