import ./advice { instruction, thing_to_check }
import ./colorist { after_checking, after_doing, after_obeying, after_reclipping, after_slipping }
import ./dial { Setting }
import ./helpers { her_signs, order_from, order_of, permutations, usual }
import ./inquiry_helpers { answered_truly }
import ./order { Role }

fn after(picks: [List<Sign?>]) -> Progress { replay_rounds(Progress(Description.usual()), picks) }

fn instructions(progress: Progress) -> List<Text> {
  conclude(progress.inquiry).repair.steps.map(instruction)
}

test "the next round starts afresh, among what she may have now" {
  progress = after([her_signs, []])
  expect progress.round_number() == 2 and progress.picks() == [her_signs, []]
  expect progress.inquiry.candidates.size == 45 and progress.inquiry.suspects.size == 45
  expect progress.inquiry.next_question()?.check.topic == :whole
}

test "there's no next round while a question is left, or with nothing to change" {
  expect after([her_signs[..5], []]).round_number() == 1
  expect after([[:complete, :clean, :contained, :darker, :fills_meet], []]).round_number() == 1
}

test "rounds are replayed up to the first step that wasn't on offer" {
  expect after([her_signs[..5], [:spilling]]).picks() == [her_signs[..5]]
  expect after([her_signs + [none], [:complete]]).picks() == [her_signs]
  expect after([her_signs, [:complete, :gaps, :clean], []]).picks() == [her_signs, [:complete]]
}

test "hiding the line art overrules only this round's edges" {
  overruled: List<Sign?> = [:complete, :clean, :contained, :darker, :gaps]
  expect after([overruled]).inquiry.was_look_overruled
  expect not after([overruled, []]).inquiry.was_look_overruled

  // The gaps were there all along, and edges that look clean don't hide that in round 2 either.
  again = after([her_signs, [:complete, :clean, :contained, :gaps]])
  expect again.inquiry.was_look_overruled
  expect instructions(again) == ["Grow the flats until they run under the lines"]
}

test "there's no limit on rounds" {
  still_short: List<Sign?> = [:complete, :fringe, :gaps]
  progress =
    after([her_signs, [:complete, :fringe, :contained, :gaps]] + List.filled(300, still_short))
  expect progress.round_number() == 302
  expect instructions(progress) == ["Grow the flats until they run under the lines"]
}

test "with true answers, a slip in any list, any clipping and any doubts, her stack stays possible" (
  roles: List<Role>,
  told: List<Setting>,
  is_order_known: Bool,
  pick: u16,
  lists: List<(u8, u8, List<u8>)>,
) {
  set_time_limit(120s)
  var progress = Progress(Description { order: order_from(roles), is_order_known, told })
  first = copy progress.inquiry.suspects[Int(pick) * 7919 % progress.inquiry.suspects.size]
  var real = copy first

  // The tests of how far pictures differ cover these stacks, so no round may leave them.
  known = Set.of(Description { order: first.order }.candidates())
  expect progress.answer(picks_of(answered_truly(progress.inquiry, real).answers))
  for (slip, clipping, heeded) in lists {
    words = instructions(progress)
    if words.is_empty() { break }
    files = after_slipping(words, real) + [after_doing(words, real)]
    reclipped = after_reclipping(words, files[Int(slip) % files.size])
    real = reclipped[Int(clipping) % reclipped.size]
    doubts = conclude(progress.inquiry).doubts.map(thing_to_check)
    if not doubts.is_empty() {
      for at in heeded { real = after_checking(doubts[Int(at) % doubts.size], real) }
    }

    expect progress.go_on()
    expect progress.answer(picks_of(answered_truly(progress.inquiry, real).answers))
    expect progress.inquiry.suspects.has(real) and not progress.inquiry.was_look_overruled
    for stack in progress.inquiry.candidates.value { expect known.has(stack) }
  }
}

// Takes everyone who has one of these files through the rounds, with true answers and no slips.
// Returns how many lists of changes each was given, and the file that she was left with. With
// `may_obey`, each reminder and each doubt splits her into one who obeys it and one who doesn't.
fn see_through(progress: Progress, files: [Stack], may_obey: Bool = false) -> List<(Int, Stack)> {
  if progress.inquiry.next_question() is some(question) {
    var ends = List<(Int, Stack)>()
    for sign, alike in files.group_by(file => question.check.sign_of(file)) {
      expect question.offers(sign)
      ends += see_through(replay_rounds(progress, [[sign]]), alike, may_obey: may_obey)
    }

    return ends
  }

  words = instructions(progress)
  if words.is_empty() { return files.map(file => (progress.earlier.size, file)) }
  var made = files.map(file => after_doing(words, file))
  if may_obey {
    made += made.map(file => after_obeying(words, file))
    for doubt in conclude(progress.inquiry).doubts.map(thing_to_check) {
      affected = made.filter(file => after_checking(doubt, file) != file)
      made += affected.map(file => after_checking(doubt, file))
    }
  }

  see_through(replay_rounds(progress, [[], []]), made, may_obey: may_obey)
}

test "whichever of the 5,184 stacks is hers, it's right after three lists of changes at most" {
  set_time_limit(120s)
  start = Progress(Description.usual())
  ends = see_through(start, start.inquiry.suspects)
  expect ends.size == 5184
  for (lists, file) in ends { expect lists <= 3 and file == file.corrected() }
}

test "three lists are enough whether or not she obeys each reminder and doubt, or gives her order" {
  set_time_limit(120s)
  given =
    permutations(usual).map(roles => Description { order: order_of(roles), is_order_known: true })
  for form in [Description.usual()] + given {
    start = Progress(form)
    ends = see_through(start, start.inquiry.suspects, may_obey: true)
    expect ends.size > start.inquiry.suspects.size
    for (lists, file) in ends { expect lists <= 3 and file == file.corrected() }
  }
}
