// Carries endings into the syllables that follow them, by the animator's rules.
import ./hangul
import ./letters { Letter, Letters }
import ./song { Syllable }
import ./source { Statement }

// Where two syllables meet. With no vowel, it stands for every vowel. A rule only has Hangul.
data Join { ending: Char, opening: Char, vowel: Char? }
data Outcome { ending: Letter?, opening: Letter }

pub type Rules { outcomes: Map<Join, Outcome> }

pub fn Rules.empty() -> Rules { Rules { outcomes: Map() } }

pub fn read(text: Str) -> Rules {
  var rules = Rules.empty()
  for statement in source.statements(text) {
    [ending, next, "=", new_ending, new_opening] =
      statement.words else fail statement.problem("expected a rule, as in `ㄺ ㅇ = ㄹ ㄱ`")
    join = read_join(statement, ending, next)
    if rules.outcomes.has(join) {
      fail statement.problem("there's already a rule for `{ending} {next}`")
    }

    rules.outcomes[join] = Outcome {
      ending: if new_ending == "-" { none } else { :hangul(statement.letter(new_ending, :ending)) },
      opening: :hangul(statement.letter(new_opening, :opening)),
    }
  }

  rules
}

fn read_join(statement: Statement, ending_word: Str, next: Str) -> Join {
  ending = statement.letter(ending_word, :ending)
  if next.char_list() is [character] and hangul.split(character) is some(block) {
    if block.ending is not none { fail statement.problem("write `{next}` without its ending") }
    return Join { ending, opening: block.opening, vowel: block.vowel }
  }

  Join { ending, opening: statement.letter(next, :opening), vowel: none }
}

// A rule that names the vowel comes before one that doesn't.
fn Rules.outcome(self, first: Syllable, next: Syllable) -> Outcome? {
  if not first.runs_into(next) or next.origin is :continues_word { return none }
  :hangul(ending) = try first.letters.ending else return none
  :hangul(opening) = next.letters.opening else return none
  join = Join { ending, opening, vowel: none }
  @outcomes.get(Join { ..join, vowel: next.letters.vowel }) else @outcomes.get(join)
}

// The rule for where syllable `i` meets the next, chosen by the letters as they're written or
// spelled. There's none inside a listed word, or for a Latin letter.
spec fn Rules.rule_after(self, line: [Syllable], i: Int) -> Outcome? {
  if i < 0 or i + 1 >= line.size or line[i].end != line[i + 1].start { return none }
  if line[i + 1].origin is :continues_word { return none }
  next = line[i + 1].letters
  (some(:hangul(ending)), :hangul(opening)) =
    (line[i].letters.ending, next.opening) else return none
  for_vowel = Join { ending, opening, vowel: next.vowel }
  for_any = Join { ending, opening, vowel: none }
  @outcomes.get(if @outcomes.has(for_vowel) { for_vowel } else { for_any })
}

// Syllable `i` of a line, as the rules say to sing it.
pub spec fn Rules.as_sung(self, line: [Syllable], i: Int) -> Letters {
  require 0 <= i < line.size

  written = line[i].letters
  Letters {
    opening: if @rule_after(line, i - 1) is some(rule) { rule.opening } else { written.opening },
    vowel: written.vowel,
    ending: if @rule_after(line, i) is some(rule) { rule.ending } else { written.ending },
  }
}

// Returns each syllable of a line as it's sung.
pub fn Rules.apply(self, line: [Syllable]) -> List<Letters> {
  // No syllable is lost, and no vowel changes.
  claim result.size == line.size
  claim every i, syllable in line { result[i].vowel == syllable.letters.vowel }

  // Every rule that applies is followed, and nothing else changes.
  claim every i in 0..line.size { result[i] == @as_sung(line, i) }

  // The claims from here on follow from that one. They stay because they don't use `as_sung`, so a
  // slip that it shared with the code couldn't hide these harms.

  // Nothing is carried across a pause, or over either end of the line.
  claim every i, syllable in line {
    if i == 0 or line[i - 1].end != syllable.start { result[i].opening == syllable.letters.opening }
  }

  claim every i, syllable in line {
    if i == line.size - 1 or syllable.end != line[i + 1].start {
      result[i].ending == syllable.letters.ending
    }
  }

  // Nothing is carried inside a listed word, or to or from a Latin letter.
  claim every i in 1..line.size {
    (first, next) = (line[i - 1].letters, line[i].letters)
    if line[i].origin is :continues_word
        or first.ending is some(:latin(_))
        or next.opening is :latin(_) {
      result[i - 1].ending == first.ending and result[i].opening == next.opening
    }
  }

  List.filled_by(line.size, i => {
    var sung = line[i].letters
    if i > 0 and @outcome(line[i - 1], line[i]) is some(before) { sung.opening = before.opening }
    if i + 1 < line.size and @outcome(line[i], line[i + 1]) is some(after) {
      sung.ending = after.ending
    }

    sung
  })
}
