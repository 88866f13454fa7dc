// The game's explanations of itself.
import ./auction
import ./score

pub const welcome = """
  HUMMING IN THE CAGE

  The shift is over. You and Gwen ride up with Idris and Mair, and both pairs
  want to lead the evening song. No talking in the cage: you can only hum.
  New here? Type rules. For the commands, type help.
  To keep your book of meanings from game to game, start with --book FILE.
  """

pub fn rules() -> Text {
  stakes = auction.ladder
    .filter(hum => hum.tune == :anvil)
    .map(hum => "{hum.verses}: {score.stake(hum.verses)}")
    .join("   ")
  """
    THE CARDS  There are four tunes: Anvil, Bell, Canary and Drift. Each has four
      openings, four middles and four closes. With four echoes that makes 52
      cards, and each miner holds 13.
    A VERSE  is an opening, a middle and a close of the song's tune. An echo stands
      for any card. Each verse may also borrow one card from the next tune: Anvil
      from Bell, Bell from Canary, Canary from Drift, and Drift from Anvil.
    A HUM  such as 4B claims that your pair's 26 cards make 4 verses of Bell. It
      has to be higher than the last: 1A 1B 1C 1D 2A and so on, up to 8D. When the
      other three pass, the top hum stands.
    AT THE SURFACE  that pair is credited with the most verses that its cards can
      make. If that's enough, it wins the stake for what it claimed:
      {stakes}
      If not, the other pair scores {score.points_per_missing_verse} for each missing verse. Six rides make a week.
    MEANINGS  A pair's best tune usually makes 4 or 5 verses, so the low hums are
      your only room to find it. Your book says what each hum promises about the
      hand. Gwen never breaks a promise, and everyone can read both books.
      To learn to write your own, type meanings.
    """
}

pub const meanings = """
  A line of your book is: WHEN HUM = PROMISE. For example:
    1D = 2+ echoes
    open 1* = 4+ this
    raise 3* = 5+ this/echoes, 1+ this closes
    after 1D 2A = 0 echoes or 6+ Anvil
  HUM  is one hum, such as 2B, or 2* for all four at that level.
  WHEN  can be left out, and then the line always applies. Or it's one of:
    open        your partner hasn't hummed yet
    reply       your partner has hummed
    raise       your partner's last hum was in this same tune
    after 1D    your partner's last hum was 1D (or with 1*, any at that level)
  PROMISE  counts cards: 3 is exactly three, 3+ at least three, 1-3 a range. Count
    a tune (Bell), a part (closes), both (Bell closes), echoes, or all fragments.
    "this" is the tune that's hummed, and "next" is the one it borrows from.
    A slash counts several sorts together, a comma means and, and "or" gives
    another way to keep the promise. An echo is in no tune and no part.
  A SLASH  mustn't leave a doubt. Within one count, a part with no tune can't come
    anywhere after a sort that names both, nor a tune with no part anywhere before
    one ("this" and "next" are tunes, and "fragments" isn't). These are refused:
    Bell openings/middles   write Bell openings/Bell middles, or middles/Bell openings
    Bell/Canary openings    write Bell openings/Canary openings, or Canary openings/Bell
  A QUESTION  can end a line: "ask", and one to four answers with semicolons between.
    open 1* = 4+ this ask 0-2 this; 3 this; 4 this
    open 1A = nothing ask 0 echoes; 1 echo
    Each answer is a promise about the partner's hand, where "this" and "next" go by
    the asking hum. There's always one more, unwritten and last: none of those.
  THE PARTNER  must answer on its next turn, in steps. The hum just above the top hum
    gives the first answer, the next hum up the second, and so on. The right step is
    for the first answer that the hand keeps. It promises that answer and denies the
    earlier ones, in place of what the book says. It can stand, and be sung.
  A QUESTION LAPSES  if the rival in between hums four verses or more, or if there's
    no room up to 8D for every step. The partner then has an ordinary turn.
  Where lines overlap, the later one wins. Any other hum promises nothing.
  Type rehearse to see how well your book does.
  """

pub const help = """
  In the cage
    2B, 2 Bell     hum                      pass       stay silent this turn
    bluff 2B       hum against your book    hums       what your hand can hum
    hand           see your cards again     think      the odds, from the hums so far
    bluff pass     pass, even if Gwen has asked you a question
  At the pit bottom
    ride           deal, and start up
    2B = 4+ Bell   write a meaning          forget 2B  take that line out
    clear          empty your book          starter    go back to the first book
    limit 4D       Gwen chooses no hum above 4D, though she still answers questions.
                   She asks only if every step is within it when the rival passes.
                   It's part of your book, and doesn't bind you or the rivals.
    forget limit   remove the limit, as clear and starter also do
    rehearse       try your book against the rivals', which takes some seconds
  At any time
    book           your limit and meanings  rivals     Idris and Mair's
    meanings       how to write them        rules, help, quit
  Start the game with --book FILE, and each change to your book is saved there.
  """
