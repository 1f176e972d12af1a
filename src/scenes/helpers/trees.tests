// The register that README.md's example begins with, whose five records are the names of trees.
import /src/main { with_server }
import ./calls { append, sign_in }

pub const edition_3 = "EDITION 3 73d44bd11f94ccc1\n"  // ash birch cedar
pub const edition_5 = "EDITION 5 cc32adc719456d9c\n"  // and dogwood elm

pub const block_0 = "BLOCK 0 3\nash\n"
pub const block_1 = "BLOCK 1 5\nbirch\n"
pub const block_2 = "BLOCK 2 5\ncedar\n"
pub const block_3 = "BLOCK 3 7\ndogwood\n"
pub const block_4 = "BLOCK 4 3\nelm\n"

// Runs a server that has published editions 3 and 5, on the connection "registry".
pub fn with_both_editions(scenario: fn()) {
  with_server(() => {
    sign_in("registry")
    expect append(0, ["ash", "birch", "cedar"]) == edition_3
    expect append(3, ["dogwood", "elm"]) == edition_5
    scenario()
  })
}
