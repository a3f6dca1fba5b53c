# How an ending is carried into the syllable after it, in standard Korean.
#
#   ENDING NEXT = NEW-ENDING NEW-OPENING
#
# NEXT is an opening, or an opening with its vowel, such as 이. A dash means no ending.

# An ending moves into a syllable that starts with its vowel: 꽃을 is sung 꼬츨. ㅇ stays where it is.
ㄱ ㅇ = - ㄱ
ㄲ ㅇ = - ㄲ
ㄴ ㅇ = - ㄴ
ㄷ ㅇ = - ㄷ
ㄹ ㅇ = - ㄹ
ㅁ ㅇ = - ㅁ
ㅂ ㅇ = - ㅂ
ㅅ ㅇ = - ㅅ
ㅆ ㅇ = - ㅆ
ㅈ ㅇ = - ㅈ
ㅊ ㅇ = - ㅊ
ㅋ ㅇ = - ㅋ
ㅌ ㅇ = - ㅌ
ㅍ ㅇ = - ㅍ

# A double ending leaves its first half behind: 젊은 is sung 절믄.
ㄳ ㅇ = ㄱ ㅆ
ㄵ ㅇ = ㄴ ㅈ
ㄺ ㅇ = ㄹ ㄱ
ㄻ ㅇ = ㄹ ㅁ
ㄼ ㅇ = ㄹ ㅂ
ㄽ ㅇ = ㄹ ㅆ
ㄾ ㅇ = ㄹ ㅌ
ㄿ ㅇ = ㄹ ㅍ
ㅄ ㅇ = ㅂ ㅆ

# ㅎ is silent before a vowel: 좋아 is sung 조아.
ㅎ ㅇ = - ㅇ
ㄶ ㅇ = - ㄴ
ㅀ ㅇ = - ㄹ

# ㅎ joins the consonant beside it: 입학 is sung 이팍, and 좋다 is sung 조타.
ㄱ ㅎ = - ㅋ
ㄷ ㅎ = - ㅌ
ㅂ ㅎ = - ㅍ
ㅈ ㅎ = - ㅊ
ㄺ ㅎ = ㄹ ㅋ
ㄼ ㅎ = ㄹ ㅍ
ㅎ ㄱ = - ㅋ
ㅎ ㄷ = - ㅌ
ㅎ ㅈ = - ㅊ

# ㄷ and ㅌ soften before 이: 같이 is sung 가치.
ㄷ 이 = - ㅈ
ㅌ 이 = - ㅊ
ㄷ 히 = - ㅊ
