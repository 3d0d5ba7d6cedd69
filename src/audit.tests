import ./geometry { Grid }
import ./index { Location }
import ./labels { Labels }
import ./space { Extent }

// Returns the catalog of a store whose two blocks each hold the labels 1 and 0.
fn catalog_with(second_start: Size) -> Catalog {
  var catalog = Catalog.new(Grid { x: 4, y: 1, z: 1, block_side: 2 }, Labels.new(4))
  label = catalog.add_label("skull")
  for id, start in [0, second_start] {
    location = Location { extent: Extent { start, size: 10 }, checksum: 0 }
    catalog.replace(id, Block.uniform(rock, 2), Block.pack([label, rock]), location)
  }

  catalog
}

fn census_of(first: [Label], second: [Label]) -> Census {
  var census = Census {}
  census.add(0, Block.pack(first), 2)
  census.add(1, Block.pack(second), 2)
  census
}

test "each kind of mismatch is found" {
  expect census_of([1, 0], [0, 1]).compare(catalog_with(10)) succeeds
  expect census_of([1, 0], [0, 1]).compare(catalog_with(9)) fails :overlap
  expect census_of([1, 0], [1, 1]).compare(catalog_with(10)) fails :index(0)
  expect census_of([1, 0], [1]) fails :palette(1)

  good = catalog_with(10)
  var labels = copy good.labels
  labels.add_cubes(1, -1)
  labels.add_cubes(labels.add(["jaw"])[0], 1)
  miscounted = Catalog.of(good.grid, labels, good.index) else panic("no number was freed")
  expect census_of([1, 0], [0, 1]).compare(miscounted) fails :volume(1)
}
