// The two ends of a one-way link, which turn a network that loses, repeats and reorders packets
// into one that delivers each item once and in order.

pub type Sender<T> { pub readonly next: Int = 0, pub readonly unacknowledged: Map<Int, T> = Map() }
  claim every number, _ in @unacknowledged { 0 <= number < @next }
  claim @next >= 0

pub fn Sender.new<T>() -> Sender<T> {
  claim result.next == 0

  Sender {}
}

// Returns the item's number. It has to be sent again and again until that's acknowledged.
pub fn Sender.add(edit self, take item: T) -> Int {
  // The numbers run on without a gap, so a new item never takes the place of one that's kept.
  claim result == old @next and @next == result + 1
  claim every number: Int {
    identical(
      @unacknowledged.get(number),
      if number == result { some(old item) } else { (old @unacknowledged).get(number) },
    )
  }

  @unacknowledged[@next] = item
  @next += 1
  @next - 1
}

pub fn Sender.acknowledge(edit self, numbers: [Int]) {
  // It drops the items with those numbers, and no others.
  claim @next == old @next
  claim every number: Int {
    if numbers.has(number) {
      not @unacknowledged.has(number)
    } else {
      identical(@unacknowledged.get(number), (old @unacknowledged).get(number))
    }
  }

  for number in numbers { _ = @unacknowledged.swap_remove(number) }
}

pub type Receiver<T> { pub readonly next: Int = 0, pub readonly ahead: Map<Int, T> = Map() }
  claim every number, _ in @ahead { number > @next }

pub fn Receiver.new<T>() -> Receiver<T> { Receiver {} }

// Returns whether an item has been delivered, or is kept until it can be.
pub spec fn Receiver.has_accepted(self, number: Int) -> Bool {
  number < @next or @ahead.has(number)
}

// Returns the items that can now be delivered.
pub fn Receiver.accept(edit self, number: Int, take item: T) -> List<T> {
  // The items are those with the next numbers, so none is skipped or delivered twice.
  claim @next == old @next + result.size
  claim every at, ready in result {
    identical(
      some(ready),
      if old @next + at == number { some(old item) } else { (old @ahead).get(old @next + at) },
    )
  }

  // Whatever has arrived and isn't delivered is kept.
  claim every later: Int {
    if later >= @next {
      identical(
        @ahead.get(later),
        if later == number { some(old item) } else { (old @ahead).get(later) },
      )
    }
  }

  claim every each: Int {
    @has_accepted(each) == (each == number or (old self).has_accepted(each))
  }

  if number >= @next { @ahead[number] = item }

  var ready = List<T>()
  while @ahead.swap_remove(@next) is some(next) {
    ready.push(next)
    @next += 1
  }

  ready
}
