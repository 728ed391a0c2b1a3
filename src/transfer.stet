// One file on its way in. It's hashed as it arrives, and only this module can call it verified.
import sha256 { Sha256 }
import server/store
import ./manifest { Entry, FileSize }

pub type Transfer {
  pub readonly entry: Entry,
  pub readonly received: FileSize = 0,
  pub readonly bad_copies: Size = 0,
  pub readonly verified_at: Size?,
  hash_state: [u8; 106],  // of the bytes received
} where received <= entry.size, (verified_at is not none) == (received == entry.size)

pub Transfer is store.Row

// An empty file is verified at once, since an Entry can't give it a wrong digest.
pub fn Transfer.new(entry: Entry, now: Size) -> Transfer {
  Transfer {
    entry,
    verified_at: if entry.size == 0 { now } else { none },
    hash_state: Sha256.new().save_state(),
  }
}

pub fn Transfer.is_verified(self) -> Bool { @verified_at is not none }

// Takes the file's next bytes. If they end it and the digest is wrong, the file starts over.
pub fn Transfer.receive(edit self, bytes: [u8], now: Size) {
  require 1 <= bytes.size <= @entry.size - @received

  var hash = Sha256.restore_state(@hash_state) else panic("the state came from save_state")
  hash.add(bytes)
  received = @received + bytes.size
  if received < @entry.size {
    self = Transfer { ..self, received, hash_state: hash.save_state() }
  } else if hash.digest() == @entry.digest {
    self = Transfer { ..self, received, hash_state: hash.save_state(), verified_at: now }
  } else {
    self = Transfer { ..Transfer(@entry, now), bad_copies: @bad_copies + 1 }
  }
}
