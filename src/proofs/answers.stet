part of answers

// Why an answer that's kept still can't get louder once doors have closed or been removed.

pub proof fn closing_makes_none_louder(before: World, after: World, kept: Answers) {
  claim every _, answer in kept.by_name {
    if paths.only_closes_or_removes(before, after) and answer.cannot_get_louder(before) {
      answer.cannot_get_louder(after)
    }
  } by {
    paths.closing_is_never_louder(before, after, answer.listener, answer.source, answer.heard())
  }
}

pub proof fn renumbering_keeps_loudness(
  world: World,
  kept: Answers,
  removed: DoorId,
  now: MonotonicTime,
) {
  claim every _, answer in kept.by_name {
    if answer.cannot_get_louder(world) {
      answer.renumbered(removed).after_change(now).cannot_get_louder(world)
    }
  }
}
