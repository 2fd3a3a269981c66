import ../rules/species { Species, tiers_of }
import ./camera { Camera }

test "pointing at a thing finds that thing" {
  layout = Layout.of(Patch(tiers_of(each(Species.all))))
  for feather, center in layout.feathers { expect layout.target_at(center) == :feather(feather) }
  for row, center in layout.badges { expect layout.target_at(center) == :badge(row) }
  for pose in all_poses { expect layout.target_at(flower_at(pose)) == :flower(pose) }
  expect layout.target_at(Point { x: -300.0, y: 320.0 }) is none
}

test "a near miss finds the nearest count, but never in place of what was hit" {
  layout = Layout.of(Patch(tiers_of(each(Species.all))))
  for column in -32..=32 {
    for line in 0..=95 {
      point = Point { x: F64(column), y: F64(line) } * 10.0
      distances = layout.badges.map(badge => (badge - point).length())
      match (layout.target_at(point), layout.target_near(point, 56.0)) {
        (some(hit), found) => expect found == hit
        (none, some(:badge(row))) =>
          expect distances.all(other => distances[row] <= min(other, 56.0))
        (none, found) => expect found is none and distances.all(distance => distance > 56.0)
      }
    }
  }
}

test "feathers look as if they touch just when the rules say that they do" {
  patch = Patch(tiers_of(each(Species.all)))
  layout = Layout.of(patch)
  for a, here in layout.feathers {
    for b, there in layout.feathers {
      expect patch.are_touching(a, b) == (a != b and (here - there).length() < layout.pitch * 1.25)
    }
  }
}

test "no badge covers another, or leaves a phone's canvas" {
  layout = Layout.of(Patch(tiers_of(each(Species.all))))
  camera = Camera.fitting(Point { x: 360.0, y: 480.0 }, 0.0)
  margin = layout.badge_radius() * camera.scale
  for badge in layout.badges {
    expect layout.badges.count(other => (other - badge).length() < layout.badge_radius() * 2.0) == 1
    place = camera.to_page(badge)
    expect margin < place.x < 360.0 - margin and margin < place.y < 480.0 - margin
    expect (camera.to_scene(place) - badge).length() < 0.001
  }
}

test "looking at a flower gives its pose" {
  expect all_poses.map(pose => pose_facing(flower_at(pose).x)) == all_poses
  expect pose_facing(-9000.0) == 1 and pose_facing(9000.0) == 5
}

test "each badge points along its own row, and along no other" {
  patch = Patch(tiers_of(each(Species.all)))
  layout = Layout.of(patch)
  for position, badge in layout.badges {
    row = patch.rows[position].feathers
    first = layout.feathers[row[0]]
    expect (first - badge).length() < layout.pitch * 1.25

    // Going on the way that the badge points leads to the row's second feather.
    ahead = badge.toward(first, 2.0)
    expect layout.feathers.min_by(center => (center - ahead).length()) == layout.feathers[row[1]]
  }
}
