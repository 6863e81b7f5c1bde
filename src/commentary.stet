// The words under the map.
import ./aim
import ./app { App }
import ./board { Ground, Player }
import ./geometry { Strip }
import ./plans { Plan }
import ./scissors

table subject(player: Player) -> Str {
  :you   => "You"
  :rival => "Your rival"
}

fn squares(count: Int) -> Text { count.with_noun("square", "squares") }

pub fn last_deed(app: App, player: Player) -> Text {
  claim never panics

  if app.game.turn is not none and not app.game.board.has_room(player) {
    return "{subject(player)} can't unfold any more, even by snipping."
  }

  match app.last_deeds.get(player) {
    some(:unfolded(count, parish)) => "{subject(player)} unfolded {squares(count)} over {parish}."
    some(:snipped(parish)) => "{subject(player)} snipped a hole in {parish}."
    some(:passed) => "{subject(player)} passed."
    none => ""
  }
}

fn obstacle_name(ground: Ground) -> Str {
  match ground {
    :steeple => "a steeple"
    :pond => "a pond"
    :molehill => "a molehill"
    :cloth(:you, _) => "your own cloth"
    :cloth(:rival, _) => "your rival's cloth"
    :off_map => "the map's edge"
    :meadow => panic("cloth never snags on meadow")
  }
}

// Says what the strip would cover, or the nearest thing that's in its way.
fn verdict(app: App, strip: Strip) -> Text {
  board = app.game.board
  preview = aim.preview(board, :you, strip)
  match preview.snags.first() {
    some(snag) => "refused, as it hits {obstacle_name(board.at(strip.edge.reflect(snag)))}"
    none => "covers {squares(preview.clear.size)}"
  }
}

fn aim_line(app: App, strip: Strip) -> Text {
  facing = strip.edge.facing
  edges = app.choices().map(choice => choice.edge).filter(edge => edge.facing == facing)
  index = edges.find(strip.edge) else panic("the aim is always one of the choices")
  "Edge {index + 1} of {edges.size} facing {facing}, {strip.depth} deep: {verdict(app, strip)}."
}

fn snips(count: Int) -> Text {
  if count == 0 { "no snips" } else { count.with_noun("snip", "snips") }
}

fn plan_line(app: App, plan: Plan) -> Text {
  Strip { edge, depth } = plan.strip
  choices = app.plan_choices()
  index =
    choices.find_where(choice => choice.strip.edge == edge) else panic("every stretch has a plan")
  "Plan {index + 1} of {choices.size}, facing {edge.facing}, {depth} deep: "
    + "{snips(plan.snips.size)}, covers {squares(plan.covered.size)}."
}

fn gain_line(plan: Plan) -> Text {
  change = if plan.gain() < 0 { "Loses {-plan.gain()}" } else { "Gains {plan.gain()}" }
  "{change} in {plan.turns().with_noun("turn", "turns")}."
}

fn result_line(app: App) -> Text {
  (yours, theirs) = (app.game.board.score(:you), app.game.board.score(:rival))
  match app.game.outcome() else panic("the game is over") {
    :won_by(:you) => "The county is yours, by {yours} to {theirs}!"
    :won_by(:rival) => "Your rival takes the county, by {theirs} to {yours}."
    :drawn => "It's a draw, at {yours} each. Share the sandwiches."
  }
}

pub fn headline(app: App) -> Text {
  claim never panics

  match app.phase {
    :aiming(strip) => aim_line(app, strip)
    :planning(_, plan) => plan_line(app, plan)
    :snipping(_, hole) => if app.game.board.at(hole).is_cloth_of(:you) {
      "Snip here? It takes your turn, and this square of cloth."
    } else {
      "You can only snip your own cloth."
    }
    :watching(:you, _, _) if app.running is not none => "Carrying out your plan..."
    :watching(:you, _, _) => "The computer is playing your side..."
    :watching(:rival, :unfold(_), _) => "Your rival shakes out the blanket..."
    :watching(:rival, :snip(_), _) => "Your rival reaches for the scissors..."
    :over => result_line(app)
  }
}

table snip_advice(effect: scissors.Effect) -> Str {
  :untouched   => ""
  :holed(_)    => "When this strip unfolds, the hole will be repeated at []."
  :narrowed(_) => "This cuts a corner off, so the strip will be narrower, and won't cover []."
  :ruined      => "After this snip, the strip can't be unfolded."
}

pub fn advice(app: App) -> Text {
  claim never panics

  match app.phase {
    :aiming(strip) if app.game.board.refusal(:you, strip) is not none => {
      "The cloth marked !! would land on ><. Snip it with s, or try another strip."
    }
    :aiming(_) if not app.can_undo() => "Yours is the red blanket. Press ? for the rules."
    :snipping(strip, hole) if app.game.board.at(hole).is_cloth_of(:you) => {
      snip_advice(scissors.effect_of_snip(app.game.board, :you, strip, hole))
    }
    :planning(_, plan) => gain_line(plan)
    :watching(_, _, _) if app.running is some(plan) => {
      "Your plan has {plan.rest.turns().with_noun("move", "moves")} to go. Press Esc to stop it."
    }
    :aiming(_) | :snipping(_, _) | :watching(_, _, _) => ""
    :over => "Neither of you can unfold any more, even by snipping."
  }
}

pub fn news(app: App) -> Str {
  claim never panics

  is_choosing = app.phase is :aiming(_) | :snipping(_, _) | :planning(_, _)
  if is_choosing and app.intended is :spoiled_plan { "Your rival spoiled your plan." } else { "" }
}

pub const rules: List<Text> = [
  "Cover more meadow than your rival. Your blanket is the red one.",
  "UNFOLD: Choose a straight edge of your blanket, from one corner to another, and how deep a strip "
    + "to take behind it. A mirror image of that strip opens out, holes and all. If any of it would "
    + "land on a steeple, a pond, a molehill or other cloth, or off the map, it's all refused.",
  "SNIP: Or spend a turn cutting out one square, which becomes a molehill for good. Later "
    + "unfoldings repeat the hole, so it can take you over a steeple. A snip in the hem makes new "
    + "corners, which frees part of a blocked edge.",
  "PLAN: p shows an unfolding with the snips that it needs, marked 8<, and Tab shows others. Enter "
    + "plays it, a move on each turn. It stops at Esc, or if your rival takes a square that it would "
    + "cover. u undoes all of it.",
  "PASS: x passes your turn, for free and as often as you like, until your rival can't unfold any "
    + "more. The game ends when neither of you can unfold, even after snipping. Once the county is "
    + "divided, f tidies up for you.",
]
