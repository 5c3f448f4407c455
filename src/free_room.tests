type BankCount = u32 where 1 <= it <= 20
type Room = u32 where it <= 6

test "it finds the bank that trying each would" (count: BankCount, changes: List<(u8, Room)>) {
  var free = FreeRoom(count), rooms = List.filled(count, u32(0))
  for (pick, room) in changes {
    bank = pick % rooms.size
    free.set(bank, room)
    rooms[bank] = room
    for needed in u32(1)..=7 {
      expect free.lowest_with(needed) == rooms.find_where(left => left >= needed)
    }
  }
}

expect FreeRoom(0).lowest_with(1) is none
