import ./game { run_until, started }

test "a meeting sounds its notch, each near miss, and then its corner just once" {
  var game = started(:monday), heard = List<Cue>()
  game.press()
  for _ in 0..720 {
    before = copy game
    game.advance()
    game.release()
    if cue_for(before, game) is some(cue) and cue != :bounce { heard.push(cue) }
  }

  expect heard == [:notch(1), :gasp, :gasp, :gasp, :gasp, :fanfare]
}

test "each wall sounds a bounce, unless it's a near miss" {
  var game = started(:monday), heard = List<(Int, Cue)>()
  for step in 1..=100 {
    before = copy game
    game.advance()
    if cue_for(before, game) is some(cue) { heard.push((step, cue)) }
  }

  expect heard
    == [(15, :bounce), (36, :bounce), (41, :bounce), (67, :bounce), (90, :gasp), (93, :bounce)]
}

test "a call's sound replaces a notch, a gasp or a bounce" {
  var replaced = Set<Text>()
  for lobby in 0..400 {
    var now = started(:tuesday, lobby: lobby)
    run_until(edit now, 799)
    if lobby % 3 == 0 { now.press() }
    before = copy now
    now.advance()
    expect cue_for(before, now) == :call(if lobby % 4 == 0 { :wrap_up } else { :overrun })
    if now.shape.window_width() < 70 { replaced.add("notch") }
    if now.watchers() > before.watchers() { replaced.add("gasp") }
    if now.shape.down.is_at_wall() { replaced.add("bounce") }
  }

  expect replaced.size == 3
}
