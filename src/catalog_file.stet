// Opens and saves the catalog's file, and notices if someone else has changed it.
import io
import ./catalog { Catalog }
import ./saved { Opened }
import ./stock { Stock }

pub type CatalogFile {
  path: Path,
  // What this program last read or wrote there, or none if there was no file.
  contents: Frozen<List<u8>>?,
  // What later saves may have written, if they failed and the file couldn't be read to find out.
  unconfirmed: List<Frozen<List<u8>>> = [],
}

// Another program, or another copy of this one, has saved the file since.
pub data ChangedElsewhere {}

pub fn CatalogFile.open(path: Path) -> CatalogFile {
  bytes = io.read(path) catch io.Error { reason: :missing, .. } {
    return CatalogFile { path, contents: none }
  }

  CatalogFile { path, contents: Frozen.of(bytes) }
}

pub fn CatalogFile.decode(self, stock: Stock) -> Opened {
  bytes = @contents else return Opened { catalog: Catalog.new(stock.items.size), lost_skus: [] }
  saved.decode(stock, bytes.value)
}

// Returns true if saving would change the file, as it does once the supplier has changed a price.
pub fn CatalogFile.is_out_of_date(self, stock: Stock, catalog: Catalog) -> Bool {
  proved require stock.names == catalog.names

  @contents is some(bytes) and bytes.value != saved.encode(stock, catalog).bytes
}

// Returns true if a file that holds these bytes has nobody else's changes.
fn CatalogFile.is_own(self, bytes: [u8]) -> Bool {
  (@contents is some(known) and known.value == bytes)
    or @unconfirmed.any(tried => tried.value == bytes)
}

// Replaces the file in one step, so a crash or a full disk leaves the earlier catalog whole.
pub fn CatalogFile.save(edit self, stock: Stock, catalog: Catalog, overwrites_others: Bool) {
  proved require stock.names == catalog.names
  claim never uses files except [files.read, io.update]

  claim if fails ChangedElsewhere {} { identical(self, old self) }

  // However it ends, nothing but this catalog newly counts as the program's own.
  claim every found: List<u8> {
    if @is_own(found) {
      (old self).is_own(found) or found == saved.encode(stock, catalog).bytes
    }
  }

  bytes = saved.encode(stock, catalog).into_bytes()
  io.update(@path, wait: 5s, found => {
    if found is some(current) and current != bytes and not overwrites_others {
      if not @is_own(current) { fail ChangedElsewhere {} }
    }

    copy bytes
  }) catch io.Error(e) {
    @note_failed_save(bytes)
    fail e
  }

  @note_contents(bytes)
}

// A save can fail after it has replaced the file, so this looks at what's there.
fn CatalogFile.note_failed_save(edit self, take bytes: List<u8>) {
  claim every other: List<u8> {
    if @is_own(other) { (old self).is_own(other) or other == old bytes }
  }

  found = io.read(@path) catch e {
    if e.reason is not :missing and not @is_own(bytes) { @unconfirmed.push(Frozen.of(bytes)) }
    return
  }

  if found == bytes or @is_own(found) { @note_contents(found) }
}

fn CatalogFile.note_contents(edit self, take bytes: List<u8>) {
  claim every other: List<u8> { @is_own(other) == (other == old bytes) }

  @contents = Frozen.of(bytes)
  @unconfirmed.clear()
}
