// The lines that say what has just happened, and what to do next.
import ./rules/game { Game, turn_count }
import ./rules/need { Face }
import ./rules/outlook { slack_strands }
import ./rules/trapper { Trapper }
import ./words { progress, tag_label }

// The last thing that was done to a strand.
pub type Remark = inspected(Int) | bitten(Int) | refused(Int)

pub fn advice(game: Game, held: Face?, remark: Remark?) -> Text {
  match remark {
    some(:inspected(strand) | :refused(strand)) if game.tarred().has(strand) =>
      "That strand is tarred."
    some(:inspected(strand)) if slack_strands(game).has(strand) =>
      "That strand is slack, so cutting it won't help."
    some(:inspected(strand)) => about(game, strand)
    some(:refused(strand)) => "That die won't fit. {about(game, strand)}"
    some(:bitten(strand)) if game.is_broken(strand) => "Snap! {next_step(game, held)}"
    else => next_step(game, held)
  }
}

fn about(game: Game, strand: Int) -> Text {
  progress(game.strands[strand].need, game.bites[strand])
}

fn fits_anywhere(game: Game, face: Face) -> Bool {
  any strand in 0..game.strands.size { game.fits(face, strand) }
}

fn next_step(game: Game, held: Face?) -> Text {
  if held is some(face) {
    if not fits_anywhere(game, face) { return "No strand takes a {face} now." }
    return "Put the {face} on a glowing strand. It stays there for good."
  }

  is_last_turn = game.turns_done == turn_count - 1
  if game.bites_left == 0 {
    return if is_last_turn {
      "That was your last bite."
    } else {
      "That's both bites. Roll for the next turn."
    }
  }

  if not game.hand.any(die => die is some(face) and fits_anywhere(game, face)) {
    return "Nothing in your hand fits a strand."
  }

  if game.bites_left == 1 { return "Pick a die for your second bite." }
  if is_last_turn { return "This is your last turn. Pick a die." }
  if game.turns_done > 0 { return "Pick a die, then a strand to bite." }
  "Cut every path from the lion to the red stakes. Pick a die, then a strand to bite."
}

pub fn trapper_news(game: Game, him: Trapper) -> Text {
  if him.target is some(strand) and not game.bites[strand].is_empty() {
    return "Your bite put the trapper off {quoted(game, strand)}."
  }

  gaze = match game.eyed() {
    some(strand) => "The trapper eyes {quoted(game, strand)}. One bite saves it."
    none => "The trapper eyes nothing."
  }

  match him.deed {
    some(:tarred(strand)) => "{gaze} He has just tarred {quoted(game, strand)}."
    some(:held_back(strand)) => "{gaze} He held back from tarring {quoted(game, strand)}."
    none => gaze
  }
}

fn quoted(game: Game, strand: Int) -> Text { "\"{tag_label(game.strands[strand].need)}\"" }
