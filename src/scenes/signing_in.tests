// Tokens, and who may append.
import server/scenarios { count_writes_containing, set_disk_fault, wait }
import /src/main { token, with_server }
import ./helpers/calls { append, append_request, expect_final_refusal, send, sign_in, try_token }
import ./helpers/deeds
import ./helpers/trees

with scenarios

test "only a caller that has signed in can append" {
  trees.with_both_editions(() => {
    expect_final_refusal("stranger", append_request(5, ["fir"]), "denied")
    expect_final_refusal("guesser", "AUTH {token}x\n{append_request(5, ["fir"])}", "denied")
    expect send("notary", "LATEST\n") == trees.edition_5
  })
}

test "a server without tokens lets nobody append" {
  with_server(secret: none, () => { expect_final_refusal("registry", "AUTH {token}\n", "denied") })
}

test "a wrong token closes even a connection that has signed in" {
  deeds.with_edition(17, () => {
    sign_in("clerk")
    expect_final_refusal("clerk", "AUTH wrong\n{append_request(17, ["9/4 grant"])}", "denied")
    expect send("other", "LATEST\n") == deeds.edition_17
  })
}

test "a token never reaches a reply, the log or the disk" {
  trees.with_both_editions(() => {
    expect_final_refusal("prefix", "AUTH {token[..token.size - 1]}\n", "denied")
    expect_final_refusal("longer", "AUTH {token}x\n", "denied")
    expect_final_refusal("misspelled", "AUHT {token}\n", "syntax")
    set_disk_fault(:full)
    expect_final_refusal("registry", append_request(5, ["fir"]), "down")

    // The first of each pair shows that the search would find it.
    log = scenarios.server_log(0).join("\n")
    expect log.contains("registry") and not log.contains(token)
    expect count_writes_containing("dogwood") > 0 and count_writes_containing(token) == 0
  })
}

// ## What a token may be

fn expect_sign_in_with(secret: Str) {
  with_server(secret, () => {
    expect send("registry", "AUTH {secret}\n") == "OK\n"
    expect append(0, ["ash", "birch", "cedar"]) == trees.edition_3
  })
}

test "a token can be several words" { expect_sign_in_with("correct horse battery staple") }

test "a token can fill its line" { expect_sign_in_with("x".repeat(1_019)) }

test "every word and space in a token counts" {
  with_server("correct horse", () => {
    attempt = each("correct", "horse", "correcthorse", "correct  horse", "correct horse x")
    expect_final_refusal("guesser", "AUTH {attempt}\n", "denied")
  })
}

// Each kind of thing that TOKENS allows inside a token, where a comma or a quote needs its JSON
// form.
type Symbol = u8 where '!' <= it <= '~' and it != ',' and it != '"'
type TokenPart = symbol(Symbol) | space | accent | keyword
type TokenParts = List<TokenPart> where it.size <= 40

test "a token signs in, whatever characters it has" (
  first: Symbol,
  parts: TokenParts,
  last: Symbol,
) {
  middle = parts.map(part => match part {
    :symbol(byte) => "{Char(byte)}"
    :space => " "
    :accent => "é"
    :keyword => "AUTH"
  })

  expect_sign_in_with("{Char(first)}{middle.join("")}{Char(last)}")
}

// ## Guesses

test "a public address gets 30 tries at a short token, and can't lock out a long one" {
  with_server(() => {
    for n in 0..30 { expect try_token("8.8.4.4", "guess-{n}") == "ERR denied" }

    expect try_token("8.8.4.4", "guess") == "ERR busy"
    expect try_token("8.8.8.8", "guess") == "ERR denied"
    expect try_token("8.8.4.4", "{token}x") == "ERR denied"
    expect try_token("8.8.4.4", token) == "OK"
    wait(2s)
    expect try_token("8.8.4.4", "guess") == "ERR denied"
  })
}

test "a local or private address gets any number of tries" {
  with_server(() => {
    address = each("127.0.0.1", "192.168.0.7")
    for n in 0..40 { expect try_token(address, "guess-{n}") == "ERR denied" }
  })
}
