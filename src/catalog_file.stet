// Opens and saves the catalog's file, and notices if someone else has changed it.
import io
import ./catalog { Catalog }
import ./saved { Opened }
import ./stock { Stock }

// `contents` is what this program last read or wrote there, or none if there was no file.
pub type CatalogFile { path: Path, contents: Frozen<List<u8>>? }

// Another program, or another copy of this one, has saved the file since.
pub data ChangedElsewhere {}

pub fn CatalogFile.open(path: Path) -> CatalogFile {
  bytes = io.read(path) catch io.Error { reason: :missing, .. } {
    return CatalogFile { path, contents: none }
  }

  CatalogFile { path, contents: Frozen.of(bytes) }
}

pub fn CatalogFile.decode(self, stock: Stock) -> Opened {
  bytes = @contents else return Opened { catalog: Catalog.new(stock.items.size), lost_skus: [] }
  saved.decode(stock, bytes.value)
}

// Returns true if saving would change the file, as it does once the supplier has changed a price.
pub fn CatalogFile.is_out_of_date(self, stock: Stock, catalog: Catalog) -> Bool {
  @contents is some(bytes) and bytes.value != saved.encode(stock, catalog).bytes
}

// Replaces the file in one step, so a crash or a full disk leaves the earlier catalog whole.
pub fn CatalogFile.save(edit self, stock: Stock, catalog: Catalog, overwrites_others: Bool) {
  claim never uses files except [io.update]
  claim if fails { identical(self, old self) }

  bytes = saved.encode(stock, catalog).into_bytes()
  io.update(@path, wait: 5s, found => {
    if found is some(current) and current != bytes and not overwrites_others {
      if not (@contents is some(known) and known.value == current) { fail ChangedElsewhere {} }
    }

    copy bytes
  })

  @contents = Frozen.of(bytes)
}
