// The terms that the claims on `run` use. Each is about the calls that the run has made so far.
part of main

// Each grid has been checked against both outputs.
spec fn has_checked_every_grid(options: Options) -> Bool {
  (any overwrite.read_grid(grid, outputs) returned _ {
    grid == options.grid.path() and are_named_by(outputs, options)
  })
    and every other in options.others {
      any inputs.read_other(grid, outputs) returned _ {
        grid == other.path() and are_named_by(outputs, options)
      }
    }
}

spec fn are_named_by(outputs: Outputs, options: Options) -> Bool {
  outputs.picture == options.out.path() and outputs.key == options.key?.path()
}

// The picture's file has been checked not to be the key's, and to be one that may be replaced.
spec fn has_checked_the_picture(out: Path, file: KeyFile) -> Bool {
  overwrite.check_key_is_not_picture(file.path, out) returned _
    and overwrite.check_replaceable(out) returned _
}

spec fn was_read_from_key_option(file: KeyFile, options: Options) -> Bool {
  any key_file.read(path, _) returned found {
    path == options.key?.path() and identical(found, file)
  }
}

// The key has the plan's tile for every label of the series.
spec fn has_planned_tiles(key: Key) -> Bool {
  any plan_fills(series, _, _) returned plan {
    has_tiles(key.rows, series.labels, plan.whole.patterns)
  }
}

// The picture is of the chart that was read, and that was checked not to be in the picture's file.
spec fn shows_the_grid(picture: Picture, options: Options) -> Bool {
  any overwrite.read_grid(grid, outputs) returned chart {
    grid == options.grid.path() and outputs.picture == options.out.path() and chart == picture.chart
  }
}

// The picture's patterns are from the series' palette, which can't break a step and has each step
// of each order.
spec fn obeys_every_order(picture: Picture, options: Options) -> Bool {
  any plan_fills(series, _, _) returned plan {
    series.chart == picture.chart
      and plan.whole.patterns.starts_with(picture.palette.patterns)
      and every list in options.orders {
        order.has_order(plan.whole.steps, series.labels, list.text())
      }
  }
}

// No fill of the picture's regions or swatches is darker than the limit.
spec fn is_light_enough(picture: Picture, max_dark: MaxDark) -> Bool {
  every pattern in picture.palette.patterns { pattern.tile.count_ones() <= max_dark }
}

// A key has been saved, with the picture's tile for each of its labels.
spec fn has_saved_key_for(picture: Picture) -> Bool {
  any KeyFile.save(_, key) returned _ {
    has_tiles(key.rows, picture.chart.labels, picture.palette.patterns)
  }
}

// The legend's text was made from the picture's own labels and palette.
spec fn has_made_legend_for(picture: Picture) -> Bool {
  any report.legend(labels, _, palette, _, _) returned _ {
    labels == picture.chart.labels and palette == picture.palette
  }
}

spec fn has_printed_just_the_legend() -> Bool {
  any report.legend(_, _, _, _, _) returned text { io.printed() == text.bytes }
}
