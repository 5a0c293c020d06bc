// Every change to the turns that are waiting.
//
// A Turner keeps a count of those that go forward, so that a turn needn't search them. The list and
// the count would make one record, but callers read the list as the field `queue`. So each function
// here takes both, and keeps them in step.

import ./turning { Turn }

pub spec fn count_forward(turns: [Turn]) -> Int { turns.count(turn => turn == :forward) }

pub fn push(edit queue: List<Turn>, edit forward_count: Int, turn: Turn) {
  proved require forward_count == count_forward(queue)

  claim queue == old queue + [turn] and forward_count == count_forward(queue)

  queue.push(turn)
  if turn == :forward { forward_count += 1 }
}

pub fn drop_newest(edit queue: List<Turn>, edit forward_count: Int) {
  proved require forward_count == count_forward(queue) and queue.size > 0

  claim queue == (old queue)[..old queue.size - 1] and forward_count == count_forward(queue)

  if queue.pop() == :forward { forward_count -= 1 }
}

pub fn drop_oldest(edit queue: List<Turn>, edit forward_count: Int, count: Int) {
  proved require forward_count == count_forward(queue) and 0 <= count <= queue.size

  claim queue == (old queue)[count..] and forward_count == count_forward(queue)

  forward_count -= queue[..count].count(turn => turn == :forward)
  queue.remove_range(0, count)
}

pub fn clear(edit queue: List<Turn>, edit forward_count: Int) {
  claim queue.size == 0 and forward_count == count_forward(queue)

  queue.clear()
  forward_count = 0
}

pub fn are_all_against(queue: [Turn], forward_count: Int, turn: Turn) -> Bool {
  proved require forward_count == count_forward(queue)

  claim result == every earlier in queue { earlier != turn }

  forward_count == if turn == :back { queue.size } else { 0 }
}
