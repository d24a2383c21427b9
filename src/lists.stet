// A helper for code that keeps a list for each person.

// Adds an item to each of the lists at these places.
pub fn add_at<T: Copy + Owned>(edit lists: List<List<T>>, places: [Size], item: T) {
  proved require places.all_distinct(at => at)
  claim lists.size == (old lists).size
  claim every at, own in old lists {
    identical(lists[at], if places.has(at) { own + [item] } else { own })
  }

  for at in places { lists[at].push(item) }
}
