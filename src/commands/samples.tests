// Cards that several files of tests start from.
import ./machine { card }

pub const first_cards = card("add", "ice", "Sea ice melts, and melts fast.")
  + card("add", "sea", "The sea level rises.")
  + card("add", "war", "A trade war at sea level.")

pub const war_cards = """
  add dikes
  summary: Adaptation is cheaper
  citation: Bjørn Sæther, Coastal Review, 2015
  > Seas rose 1½ feet — and the dikes held.* Towns that built early paid far less than those that waited for the flood.

  add econ
  summary: Economic decline causes war
  citation: Royal, Economics of War and Peace, 2010
  > War is rare in good times, when leaders have little need to distract anyone. But as economies
  > decline,  the likelihood of a diversionary war rises sharply, and trade no longer holds rivals back.

  add prolif
  summary: Proliferation causes nuclear war
  citation: Kroenig, Journal of Strategic Studies, 2015
  > The more states have nuclear weapons, the likelier a nuclear war becomes.

  add waltz
  summary: The bomb keeps the peace
  citation: Waltz, Foreign Affairs, 2016
  > Kroenig (2015) is wrong: no nuclear weapon has been used in war since 1945, and the economy gains.

  """

// They add one card to `first_cards`, replace one and delete one.
pub const second_changes = card("add", "fog", "Fog at sea level.")
  + card("replace", "sea", "The sea is flat.")
  + "delete ice\npublish\n"

// Between them, these print every card, the statistics and a ranking.
pub const reads: List<Text> = [
  "status s",
  "check s",
  "export s",
  "search s sea-level ice fog flat r* summary:war --not trade --context",
]
