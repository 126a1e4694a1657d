import extra/gestures { Motion }
import ../rules/cloth { Cloth }

test "just the homes that are off the screen have signposts, which are on it, apart, and aimed" {
  size = each(Point(352.0, 187.0), Point(390.0, 530.0), Point(640.0, 290.0), Point(1366.0, 600.0))
  var camera = Camera(size)
  camera.follow(Motion { x: each(0.0, size.x), y: each(0.0, size.y), scale: each(1.0, 3.0) })
  drape = Drape(Cloth(), 0.0, 0.0)
  for wish in wishes.all_wishes() {
    posts = signposts(wish, drape, camera)
    expect posts.map(post => post.home)
      == wish.homes().filter(home => not is_within(camera.to_screen(middle(home)), size, 0.0))
    expect posts.size < 2 or not overlap(posts[0].at, posts[1].at)
    for post in posts {
      way = camera.to_screen(middle(post.home)) - post.at
      expect is_within(post.at, size, 20.0)
      expect (Point(post.heading.cos(), post.heading.sin()) * way.length() - way).length() < 1.0
    }
  }
}

fn is_within(pixel: Point, size: Point, margin: F64) -> Bool {
  margin < pixel.x < size.x - margin and margin < pixel.y < size.y - margin
}
