type Word = red | green | blue
type Step = set(key: Word, value: Word) | remove(key: Word) | refresh | catch_up(follower: Bool)

type Follower { seen: Int = never_seen, shown: Map<Text, Text> = Map() }

fn Follower.catch_up(edit self, mirror: Mirror) {
  for line in mirror.news(@seen).lines() {
    (key, value) = line.cut(' ')
    if key == "SHEET" { @shown.clear() }
    if key is not "SHEET" | "UPDATE" { @shown[key] = value else panic("a line has a value") }
  }

  @seen = mirror.revision
}

test "a follower ends up with the sheet, however many changes it skips" (steps: List<Step>) {
  var truth = Map<Text, Text>(), mirror = Mirror.empty(), followers = [Follower {}, Follower {}]
  for revision, step in steps {
    match step {
      :set(key, value) => truth[key.name] = value.name
      :remove(key) => _ = truth.swap_remove(key.name)
      :refresh | :catch_up(_) => {
        mirror = mirror.advanced_to(revision, truth.map((key, value) => Line { key, value }))
      }
    }

    if step is :catch_up(which) {
      edit follower = followers[Int(which)]
      follower.catch_up(mirror)
      expect follower.shown == truth
      expect mirror.news(follower.seen) == ""
    }
  }
}
