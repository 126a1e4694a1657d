// The block's gossip, which is told one story at a time, slowly enough to read.
import ../rules/grid { Room }

const reading_seconds = 4.5

// A story that has waited this long is no longer news.
const fresh_seconds = 9.0

pub type Weight = passing | notable | headline

pub data Story { room: Room, text: Text, weight: Weight, age: F64 = 0.0 }

pub type News { pub readonly current: Story? = none, waiting: List<Story> = [] }

pub fn News.new() -> News { News {} }

pub fn News.report(edit self, room: Room, text: Str, weight: Weight) {
  is_known = @current?.text == text or @waiting.any(story => story.text == text)
  if not is_known { @waiting.push(Story { room, text, weight }) }
}

pub fn News.advance(edit self, seconds: F64) {
  for edit story in @waiting { story.age += seconds }
  @waiting.retain(story => story.age < fresh_seconds)
  if edit @current is some(story) {
    story.age += seconds
    if story.age < (if @waiting.is_empty() { fresh_seconds } else { reading_seconds }) { return }
  }

  @waiting.sort_by(story => -Int(story.weight))
  @current = if @waiting.is_empty() { none } else { Story { ..@waiting.remove(0), age: 0.0 } }
}

test "the weightiest story is told first, for long enough to read, and stale ones are dropped" {
  var news = News()
  news.report(grid.rooms[0], "small", :passing)
  news.report(grid.rooms[0], "big", :headline)
  news.report(grid.rooms[0], "big", :headline)
  news.report(grid.rooms[0], "middling", :notable)
  var told = List<Text>()
  for seconds in [0.0, 3.0, 3.0, 3.0, 3.0, 3.0, 3.0] {
    news.advance(seconds)
    told.push(news.current?.text else "")
  }

  expect told == ["big", "big", "middling", "middling", "middling", "", ""]
}
