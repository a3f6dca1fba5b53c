# A short original song. Each note is START END SYLLABLE, in seconds.
length 16

line mina
0.50 1.00 밤
1.00 1.25 에
1.25 1.75 핀
2.00 2.50 꽃
2.50 2.75 을
2.75 3.25 봐
3.25 3.75 -       # A tie: the syllable above goes on through this note.

# A rap, with several syllables to a note.
line joon
4.00 4.50 빠르게
4.50 5.00 뛰는 맘
5.00 5.50 멈출 수 없어
5.50 5.56 밤
5.56 6.50 새

line bori
6.25 7.00 와!

line all
7.50 8.00 같
8.00 8.50 이
8.50 9.00 불
9.00 9.50 러
9.50 11.00 봄

# English is sung as words.txt spells it. A hyphen carries a word on to the next note.
line mina
11.50 12.00 Ba-
12.00 12.50 by,
12.50 13.00 I'm in
13.00 13.75 love
14.00 14.25 for-
14.25 14.75 ev-
14.75 15.50 er
