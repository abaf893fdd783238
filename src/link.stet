// The two ends of a one-way link, which turn a network that loses, repeats and reorders packets
// into one that delivers each item once and in order.

pub type Sender<T> { next: Int = 0, pub readonly unacknowledged: Map<Int, T> = Map() }

pub fn Sender.new<T>() -> Sender<T> { Sender {} }

// Returns the item's number. It has to be sent again and again until that's acknowledged.
pub fn Sender.add(edit self, take item: T) -> Int {
  @unacknowledged[@next] = item
  @next += 1
  @next - 1
}

pub fn Sender.acknowledge(edit self, numbers: [Int]) {
  for number in numbers { _ = @unacknowledged.swap_remove(number) }
}

pub type Receiver<T> { next: Int = 0, ahead: Map<Int, T> = Map() }
  claim every number, _ in @ahead { number > @next }

pub fn Receiver.new<T>() -> Receiver<T> { Receiver {} }

// Returns the items that can now be delivered.
pub fn Receiver.accept(edit self, number: Int, take item: T) -> List<T> {
  // The items are those with the next numbers, so none is skipped or delivered twice.
  claim @next == old @next + result.size
  claim every at, ready in result {
    identical(
      some(ready),
      if old @next + at == number { some(old item) } else { (old @ahead).get(old @next + at) },
    )
  }

  // Whatever has arrived and isn't delivered is kept.
  claim every later: Int {
    if later >= @next {
      identical(
        @ahead.get(later),
        if later == number { some(old item) } else { (old @ahead).get(later) },
      )
    }
  }

  if number >= @next { @ahead[number] = item }

  var ready = List<T>()
  while @ahead.swap_remove(@next) is some(next) {
    ready.push(next)
    @next += 1
  }

  ready
}
