// How a page moves a cursor, and whether its floor counts.

part of change_feed

// Where the reading of a page stopped. Short of its end, the page has to be asked for again.
type Stop = at_end | at_hole | at_limit

// Returns the cursor to go on from, once a page has been read as far as this position.
fn Cursor.after(
  self,
  page: Outline,
  position: Position,
  stop: Stop,
  take next_token: Text,
) -> Cursor {
  require position >= @position and (stop is not :at_hole or page.end > before_all)

  known = @highest_known()
  refused_floor = @refused_floor_after(page, position, known)
  is_in_time = @counts_floor(page, position, stop, is_loss_ahead: refused_floor is not none)
  highest_seen = max(known, page.end)
  Cursor {
    token: if stop is :at_end { next_token } else { @token },
    position,
    floor: if is_in_time { max(@floor, page.floor) } else { @floor },
    refused_floor,
    patience: @patience,
    seen_ahead: @waits_after(page, position, stop),
    token_position: @token_position_after(page, position, stop),
    shortfall_floor: @shortfall_floor_after(page, position),
    highest_seen: if highest_seen > position { highest_seen } else { none },
  }
}

// Whether a page's floor has come in time. Nothing else decides that.
fn Cursor.counts_floor(
  self,
  page: Outline,
  position: Position,
  stop: Stop,
  is_loss_ahead: Bool,
) -> Bool {
  match stop {
    // It's too late while any loss is ahead, whether this page or an earlier one showed it.
    :at_end => not is_loss_ahead

    // The hole is such a loss.
    :at_hole => false

    // The entries past the cut may be compacted before they're read again, so the page's own losses
    // make its floor late only if it would excuse one of them.
    :at_limit => unless_passed(@refused_floor, position) is none
      and not (page.last_lacked_below_floor is some(last) and @is_loss(last, position))
  }
}

// Whether a missing number is ahead of this position, with no floor that counts above it.
fn Cursor.is_loss(self, missing: Int, position: Position) -> Bool {
  missing > position and missing >= @floor
}

// Marks the losses that are still ahead. An earlier page may have shown them, or this one may lack
// them, or end the feed without the highest number that was known before it.
fn Cursor.refused_floor_after(
  self,
  page: Outline,
  position: Position,
  known: Position,
) -> Sequence? {
  var mark = @refused_floor
  if page.last_lacked is some(last) and @is_loss(last, position) {
    mark = higher(mark, floor_above(last))
  }

  if page.ends_before(known) and @is_loss(known, position) {
    mark = higher(mark, floor_above(known))
  }

  unless_passed(mark, position)
}

// Keeps a new floor that the feed has ended short of, until the cursor gets that far.
fn Cursor.shortfall_floor_after(self, page: Outline, position: Position) -> Sequence? {
  is_short = page.floor > @floor and page.ends_before(last_below(page.floor))
  unless_passed(
    if is_short { higher(@shortfall_floor, page.floor) } else { @shortfall_floor },
    position,
  )
}

// A page that waits is counted. A cut keeps the count, and any other page that moves on wipes it.
fn Cursor.waits_after(self, page: Outline, position: Position, stop: Stop) -> List<Sequence> {
  require stop is not :at_hole or page.end > before_all

  match stop {
    :at_end => if position == @position { @seen_ahead } else { [] }
    :at_limit => @seen_ahead
    :at_hole => {
      // A wait whose page got no further than this hole's first number can't count again.
      var waits = @seen_ahead.filter(highest => last_below(highest) > position)
      waits.push(page.end)
      waits
    }
  }
}

fn Cursor.token_position_after(self, page: Outline, position: Position, stop: Stop) -> Position? {
  if stop is not :at_end { return @resumes_after() }

  // A page that was asked for again may end sooner this time, and leave the token still behind.
  reached = max(try @token_position, page.end)
  if reached < position { reached } else { none }
}
