// The one person who isn't watching, and the clock over their head.
import math { tau }
import ../meeting { Meeting, first_step_for }
import ./colors
import ./frame { Frame }
import ./pen { Pen, Point }
import ./person { Mood, Person, draw_person }

fn script(meeting: Meeting) -> List<Text> {
  match meeting {
    :monday => [
      "This should only\ntake a minute.",
      "Let's go round\nthe room.",
      "No blockers, apart\nfrom the blockers.",
      "Let's take\nthat offline.",
    ]
    :tuesday => [
      "If you'll turn to\ntab forty-one…",
      "That's a different\ncost center.",
      "We're flat, but it's\na good flat.",
      "Who approved\nall this toner?",
    ]
    :wednesday => [
      "Let's align on\nour alignment.",
      "Q3 is really\nthe new Q2.",
      "It's less a date\nthan a direction.",
      "Let's put a pin\nin that.",
    ]
    :thursday => [
      "Module one of\nnineteen: ladders.",
      "Is a pen a hazard?\nIt depends.",
      "Please don't email\nyour password.",
      "Yes, there will\nbe a quiz.",
    ]
    :friday => [
      "What a journey\nit has been.",
      "Our values are\nour value.",
      "This isn't a reorg.\nIt's a refresh.",
      "Great question.\nNext question.",
    ]
  }
}

fn remark(frame: Frame) -> Text {
  game = frame.game
  if game.recent_call() is some(call) {
    return match call {
      :wrap_up => "Let's wrap up."
      :overrun => "One more thing…"
    }
  }

  remarks = script(game.meeting)
  closing = first_step_for(3, game.length())
  match game.phase {
    :lobby => "Can everyone\nsee my screen?"
    :running => if game.step < closing {
      remarks[game.step * remarks.size / closing]
    } else {
      "So, to\nwrap up…"
    }
    :cornered => "Wow! I knew you'd\nlove that slide."
    :adjourned => "Great. I'll book\na follow-up."
  }
}

pub fn draw_presenter(pen: Pen, frame: Frame) {
  mood: Mood = if frame.game.phase == :cornered { :gasping } else { :droning }
  at = Point(112.0 + 3.0 * (frame.seconds * 0.9).sin(), 250)
  pen.box(at + Point(-28, 100), Point(56, 120), "#2a3150")
  pen.line([at + Point(-26, 44), at + Point(-52, 80), at + Point(-30, 108)], "#5667c4", width: 15.0)
  pen.line([at + Point(26, 44), at + Point(54, 66), at + Point(70, 36)], "#5667c4", width: 15.0)
  pen.disc(at + Point(72, 31), 8.5, "#f5d0b0")
  draw_person(pen, Person { who: 32, mood, gaze: Point(1, 1) }, at, 1.05)
  pen.polygon(
    [Point(-12, 29), Point(0, 33), Point(12, 29), Point(0, 48)].map(tip => at + tip),
    colors.text,
  )
  pen.polygon(
    [Point(0, 35), Point(7, 78), Point(0, 87), Point(-7, 78)].map(tip => at + tip),
    "#c2415a",
  )
  draw_speech(pen, remark(frame))
}

fn draw_speech(pen: Pen, words: Str) {
  pen.box(Point(14, 136), Point(172, 58), "#dfe4f5", radius: 12.0)
  pen.polygon([Point(72, 192), Point(94, 192), Point(92, 210)], "#dfe4f5")
  lines = words.lines()
  top = 175.0 - 9.5 * F64(lines.size)
  for i, line in lines {
    pen.label(line, Point(100, top + F64(i) * 19.0), 15, "#232a45")
  }
}

// Every meeting takes an hour by this clock, and the colored part is what's left as it stands.
pub fn draw_clock(pen: Pen, frame: Frame) {
  center = Point(100, 68)
  passed = frame.step() / F64(frame.game.length())
  pen.disc(center, 47, "#0e1324")
  pen.disc(center, 42, "#dfe4f5")
  pen.wedge(center, 42, passed, 1.0, "#9fb0e3")
  for hour in 0..12 {
    turn = F64(hour) / 12.0
    pen.line([center + hand(turn, 34), center + hand(turn, 38)], "#39425f", width: 2.0)
  }

  pen.line([center, center + hand((3.0 + passed) / 12.0, 20)], "#161c30", width: 5.0)
  pen.line([center, center + hand(passed, 33)], "#161c30", width: 3.0)
}

fn hand(turn: F64, length: F64) -> Point { Point((turn * tau).sin(), -(turn * tau).cos()) * length }
