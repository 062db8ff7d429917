// Keeps stock.json in step with a warehouse's change feed, which it reads from FEED_URL.
import change_feed { Batch, Cursor, Entry, Feed, FetchError, Page, Sequence, catch_up }
import io
import json { Json }
import settings
import web

// An item's new quantity.
data Count is Json { item: Text, quantity: Int }

// The warehouse's own format for a page.
data SentPage is Json { changes: List<SentChange>, next: Text, more: Bool, floor: Sequence }
data SentChange { number: Sequence, count: Count }

type Warehouse { api: web.Client }

Warehouse is Feed<Count> {
  fn fetch(self, token: Str?) -> Feed.fetch<Count> {
    sent = @api.get_json<SentPage>("/{token else "start"}.json") catch e {
      return if e.cause is :missing and token is not none {
        :token_rejected
      } else {
        :unavailable(e.operator_message())
      }
    }

    entries = sent.changes.map(change => Entry { sequence: change.number, change: change.count })
    :page(Page { entries, next_token: sent.next, has_more: sent.more, floor: sent.floor })
  }
}

// The cursor is in the same file as the quantities, so a crash can't save one without the other.
data Stock is Json { cursor: Cursor, quantities: Map<Text, Int>, needs_recount: Bool }

const stock_file: Path = "stock.json"

fn Stock.load() -> Stock {
  saved = io.read(stock_file) catch io.Error { reason: :missing, .. } {
    return Stock { cursor: Cursor.start(1), quantities: Map(), needs_recount: false }
  }

  json.decode<Stock>(saved)
}

fn Stock.apply(edit self, batch: Batch<Count>) {
  for event in batch.events {
    match event {
      :entry(entry) => @quantities[entry.change.item] = entry.change.quantity
      :gap(gap) => {
        Console.print("changes {gap.first} to {gap.last} were lost")
        @needs_recount = true
      }
      :compacted(range) => {
        Console.print("changes {range.first} to {range.last} were compacted, as announced")
        @needs_recount = true
      }
      :shortfall(range) => {
        Console.print("the feed ended without changes {range.first} to {range.last}")
        @needs_recount = true
      }
      :waiting(hole) => Console.print("changes {hole.first} to {hole.last} haven't come yet")
      :warning(warning) => Console.print("the warehouse misbehaved: {warning}")
    }
  }

  @cursor = batch.cursor
}

fn Stock.read_changes(edit self) {
  var cursor = copy @cursor
  catch_up(edit cursor, (batch: Batch<Count>) => {
    @apply(batch)
    io.save(stock_file, json.encode(self))
  })
}

fn update_stock() {
  var stock = Stock.load()
  stock.read_changes() catch FetchError.token_rejected {
    // The position stays, so nothing is applied twice. A second rejection stops the run, since
    // starting over again might never end.
    Console.print("the token has expired, so we're starting over from the oldest changes")
    stock.cursor = stock.cursor.with_token(none)
    stock.read_changes()
  }

  Console.print("up to change {stock.cursor.position}: {stock.quantities}")
  if stock.needs_recount {
    Console.print("some changes never came, so the stock needs a recount")
  }
}

fn main() {
  url = settings.url("FEED_URL") else "http://127.0.0.1:8000"
  with Feed = Warehouse { api: web.Client { site: web.site(url) } } { update_stock() }
}
