// What holds partway through a frame, from which `World.advance` proves its claims.
part of world

spec fn holds_midframe(start: World, now: World, has_beaten: Bool) -> Bool {
  (before, after) = (start.block, now.block)
  has_run_elevator = now.needle.phase == :in_shaft
    and none_start_on_stairs(before, after)
    and after.friendships == before.friendships
    and if has_beaten { are_nearer_home(before, after) } else { after == before }

  loses_nothing(before, after)
    and none_expire(start.wishes, now.wishes)
    and records_meetings(before, after)
    and (if has_beaten { moves_fairly(before, after) } else { moves_by_doorways(before, after) })
    and (if has_beaten and now.needle.phase != :in_shaft { has_no_queues(after) })
    and if start.needle.phase == :in_shaft { has_run_elevator }
}
