// The state of the interface, and what the worker can do to it. Nothing here uses a port.
import ./stock { Stock }

pub data App { stock: Frozen<Stock>, item_row: Size = 0 }

pub fn App.new(take stock: Stock) -> App { App { stock: Frozen.of(stock) } }
