// A draft as text that's safe in an address. A built house goes in links and storage the same way.
import bytes { Bytes }
import codec
import ./blueprint { Blueprint }
import ./draft { Draft }
import ./notation

// Links that have been sent hold this, with the names of its fields and cases, all the way down.
pub data Parcel { blueprint: Blueprint, tune: Text }
Parcel is Bytes { is_saved = true }

pub fn Parcel.text(self) -> Text { codec.base64_url(bytes.encode(self)) }

pub fn pack(packed: Draft) -> Text {
  Parcel { blueprint: packed.blueprint, tune: notation.write(packed.tune) }.text()
}

pub fn unpack(text: Str) -> Draft? {
  parcel = try bytes.try_decode<Parcel>(try codec.from_base64(text))
  Draft.checked(parcel.blueprint, try notation.parse(parcel.blueprint.house, parcel.tune))
}

pub proof fn reads_back(packed: Draft) { claim unpack(pack(packed)) == some(packed) }
