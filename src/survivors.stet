// Which of the scan's triangles haven't been collapsed away.

pub type Survivors { pub readonly is_alive: List<Bool>, pub readonly count: Int }
  claim @count == @is_alive.count(alive => alive)

pub fn Survivors.all(count: Size) -> Survivors {
  Survivors { is_alive: List.filled(count, true), count }
}

pub fn Survivors.remove(edit self, triangle: u32) {
  require triangle < @is_alive.size and @is_alive[triangle]

  @is_alive[triangle] = false
  @count -= 1
}
