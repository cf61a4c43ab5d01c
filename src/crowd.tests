const ann = Head.player("ann")
const agnes = Head.citizen(:agnes)

fn ann_and_agnes() -> Crowd {
  var crowd = Crowd()
  crowd.move(ann, :market)
  crowd.move(agnes, :market)
  crowd.put_on(ann, :crown)
  crowd.put_on(agnes, :toque)
  crowd
}

test "a hat starts on its peg, and then goes where its wearer does" {
  expect Crowd().spot(:crown) == :lying(:palace)
  var crowd = ann_and_agnes()
  crowd.move(ann, :tower)
  expect crowd.place_of_hat(:crown) == :tower and crowd.heads_at(:market) == [agnes]
}

test "putting on a second hat leaves the first behind" {
  var crowd = ann_and_agnes()
  crowd.put_on(ann, :toque)
  expect crowd.hat_on(ann) == :toque and crowd.hat_on(agnes) is none
  expect crowd.spot(:crown) == :lying(:market)
}

test "a hat stays in town when its wearer leaves" {
  var crowd = ann_and_agnes()
  crowd.leave(ann)
  expect crowd.heads() == [agnes] and crowd.spot(:crown) == :lying(:market)
}

test "two hats can change places" {
  var crowd = ann_and_agnes()
  crowd.exchange(:crown, :toque)
  expect crowd.hat_on(ann) == :toque and crowd.hat_on(agnes) == :crown
}
