// A value that changes over time, and can be looked up as it was at any moment.
import server/store

pub data Entry<T> { since: Moment, value: T }

// Each value holds from its entry's moment until the next entry's.
pub type Timeline<T> { pub readonly entries: List<Entry<T>> = [] }
  claim every i in 1..@entries.size { @entries[i - 1].since < @entries[i].since }

pub Timeline<T: store.Row> is store.Row
pub Timeline is Equal

pub fn Timeline.new<T>() -> Timeline<T> { Timeline {} }

// Returns none for a moment before the first entry.
pub fn Timeline.at<T: Copy + Equal>(self, moment: Moment) -> T? {
  claim (result is none) == @entries.all(entry => moment < entry.since)
  claim every i in 0..@entries.size {
    if @entries[i].since <= moment and (i + 1 == @entries.size or moment < @entries[i + 1].since) {
      result == some(@entries[i].value)
    }
  }

  entry = try @entries.last_where(entry => entry.since <= moment)
  some(entry.value)
}

// The changes that took effect before this moment.
pub fn Timeline.before<T: Copy + Equal>(self, moment: Moment) -> [Entry<T>] {
  @entries[..@entries.find_where(entry => moment <= entry.since) else @entries.size]
}

// Records a change, which may be older than others that are already known. It replaces one that
// was recorded for the very same moment.
pub fn Timeline.set<T: Copy + Equal>(edit self, since: Moment, take value: T) {
  // The value holds from then until the next known change, and no other moment is affected.
  claim every moment: Moment {
    if since <= moment and not (old @entries).any(entry => since < entry.since <= moment) {
      @at(moment) == some(old value)
    } else {
      @at(moment) == (old self).at(moment)
    }
  }

  index = @entries.find_where(entry => since <= entry.since) else @entries.size
  if @entries.get(index)?.since == since {
    @entries[index].value = value
  } else {
    @entries.insert(index, Entry { since, value })
  }
}
