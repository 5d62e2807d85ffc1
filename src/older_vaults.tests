// Files that the versions in older_vaults.stet really saved.
import codec

fn from_hex(lines: [Str]) -> List<u8> { codec.from_hex(lines.join("")) else panic("that's hex") }

// Its group till has -04 for -12.
pub const table_before_signs = from_hex([
  "868f4f785206640764a6c86fec611f00e06fd5bbef445181182660624474696c6c82694b188262432d3132432d30",
  "3462432d3034432d31321f6361fa5db14d9b2e6038d23c1796090540fc5cd7ec0696fdfd3d1ca4c7ba1ddd7f8c80",
  "2577267f487e23e3",
])

// It has the values C-1001 and NULL of the group buyer.
pub const table_before_declarations = from_hex([
  "868f4f785206640764a6c86fec611f8782b55a08ec3f4f811826606245627579657282694b18826446432d313030",
  "3146542d39323933444e554c4c444c52515a6446542d3932393346432d31303031444c52515a444e554c4c1f95b4",
  "a580393b872a6038534bfa0923f1e15e717a09817d85d7ce3438e263fbb57c86b32377c0e8e1965ab0",
])

// `init` saved this, with a shift of 163 days for nobody's dates.
pub const unused_table_before_weekdays = from_hex([
  "868f4f785206640764a6c86fec6081182660601fb0883aacc3b37d376018a3417900732313719efb4ca004019fe3",
  "7b30c4b61d489bdabe7f3bbc05878f873d",
])

// These two are from the set jan, whose one file is below. C-1's shift is 14 days, and nobody's is
// 163.
pub const table_before_weekdays = from_hex([
  "868f4f785206640764a6c86fec611fb0883aacc3b37d37811826606245627579657283bd32694b1882834412a71f",
  "36af6060e06443432d3143552d3240406443552d3243432d3140401f2af5488240450b2562456275796572624343",
  "2d310e18a3c4f25d70cec8d6c0c6dece49fa73899c63c5ea9564a60d410975e3891727b157",
])

pub const ledger_before_weekdays = from_hex([
  "8120ea62436a616e83771217320764c153e481abeda102df30f9ac45612e6373765820a1f76645af6d3877c21627",
  "f8dfc771003117e56361ce35dced674147bb4758cd82d970777e582089e4367c9b0851e1725ebfd8a4d4e56c07a7",
  "ff71be359a0ba2815ea81b73cff781abeda102df30f9ac45612e6373765820fef7ed37700d19acc0e840dbb1cc1c",
  "7f311a0eea070ad8d6d59b95f90cf973a11f2af5488240450b25c896c56d22a56b5f3702c2f8e09a152dc462289c",
  "df76b7f7139f6f011541c204",
])

pub const export_before_weekdays = "id,day\nC-1,2026-01-05\n,2026-01-05\n"
pub const delivery_before_weekdays = "id,day\nU-2,2026-01-19\n,2026-06-17\n"

// These two are from a set jan whose one date was C-1's, but was taken for nobody's. So C-1 has no
// shift.
pub const parcels_table_before_revision_1 = from_hex([
  "8800008f4f785206640764a6c86fecb2f202611fa08bf0c3ebe1b57681182664456f72646572821a512473486375",
  "73746f6d6572604670617263656c821a512473456f726465726243502d32820764b3b91f022765e95acdb5504066",
  "48637573746f6d657283bd32694b1882834412a71f36af6060e06243432d3143442d306243442d3043432d31456f",
  "7264657283bd32694b1882834412a71f36af6060e06240406240404670617263656c83bd32694b1882834412a71f",
  "36af6060e06243502d3243482d316243482d3143502d321f022765e95acdb5506248637573746f6d657260393301",
  "c0b2c58401efffdfd66f1fda58e121982fc68759fa3d7a75b26a973de39d8dca839c63",
])

pub const parcels_ledger_before_revision_1 = from_hex([
  "8120ea62436a616e84771217320764b2f2c153e481abeda102df30f9ac45612e63737658203f724497e9b1a4aab5",
  "ea33cd6299901e9cecb7be461729bee02d231b7ae463a582d970777e5820841acedee15c800f1847f30d618c6cb9",
  "49587f5cb5a55d1228559d686fbe8e6381abeda102df30f9ac45612e6373765820f6d1e9b641770a5efa95c30d74",
  "f06c17315ada3b2f6c1f1ff2d4165902e4adb11f022765e95acdb550c0b2c5aec847dd039b0eae33002ce8340568",
  "2ed7fdce5b0ff0042bcaf51378ea289d3d",
])

// Under the pattern *7, its group till has " 37" for " 07", " 77" for " 17" and " 09" for " 31".
pub const tills_table_before_revision_1 = from_hex([
  "8800008f4f785206640764a6c86fecb2f202611f06ed2ea46c62544581182660624474696c6c83bd32694b188283",
  "4412a71f36af60a102241ff461413740e06643203037432033374320313743203737432033314320303966432033",
  "3743203037432037374320313743203039432033311f48d1e8cd6ee5792160e0c0b2c5a65fd32a0e5483ca0869d5",
  "9627c3823113c9a84d3a33640622c7ad2b79370ec7",
])
