import test_tabs { BrowserTab, css }
import ../pages { choose, open_with, panels }
import ../rules/helpers { small_fridge, table_of, varied_fridge }
import ../rules/model
import ../rules/units { Unit }

with test_tabs

test "a table that's extended gets a warning, which says how far" {
  var fridge = small_fridge()
  fridge.top = 120.0
  expect open_with(fridge).texts(css(".extensions li"))
    == ["Alloy, from 1 K down to 500 mK and from 100 K up to 120 K."]

  fridge.materials[0].table = table_of([(0.5, 0.5), (120.0, 120.0)])
  expect not open_with(fridge).is_visible(css(".extensions"))
}

test "the page warns of just the materials and the plates that a plain model finds" {
  set_time_limit(120s)
  fridge = varied_fridge(each(0..12))
  tab = open_with(fridge)
  sentences = tab.texts(css(".extensions li"))
  for at, material in fridge.materials {
    plates = List
      .filled_by(fridge.plates.size, plate => Size(plate))
      .filter(plate => model.is_guessed(fridge, at, plate))
    about = sentences.filter(sentence => sentence.contains(material.name))
    expect about.size == min(plates.size, 1)

    // The sentence goes as far as the material is taken, at each end.
    [sentence] = about else continue
    cold = fridge.plates[plates[plates.size - 1]].kelvin
    warm = if plates[0] == 0 { fridge.top } else { fridge.plates[plates[0] - 1].kelvin }
    kelvins = material.table.points.map(point => point.kelvin)
    expect sentence.contains("down to {Unit.kelvin.exact(cold)}")
      == kelvins.all(kelvin => kelvin > cold)
    expect sentence.contains("up to {Unit.kelvin.exact(warm)}")
      == kelvins.all(kelvin => kelvin < warm)
  }

  for at, plate in fridge.plates {
    is_guessed = any material in 0..fridge.materials.size { model.is_guessed(fridge, material, at) }
    expect tab.is_visible(css("[aria-label='Load on {plate.name}'] .guessed")) == is_guessed
  }
}

fn expect_warning(tab: BrowserTab) {
  expect tab.is_visible("Alloy, from 1 K down to 500 mK.") and tab.is_visible(css(".guessed"))
}

test "the warning stays for any kind, panel or screen, with an overload or with no line fitted" {
  set_time_limit(120s)
  var fridge = small_fridge()
  fridge.lines[0].count = each(0, 2, 1000)
  tab = open_with(fridge)
  choose(tab, "Sensor")  // This kind doesn't reach the plate that's warned of.
  for width in [360, 800, 1300] {
    tab.resize(width, 800)
    expect_warning(tab)
  }

  for target in ["Load only"] + panels {
    tab.click(target)
    expect_warning(tab)
  }
}
