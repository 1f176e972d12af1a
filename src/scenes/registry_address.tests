// The registry's own address, which --listen-registry adds.
import fake_net
import net
import server/listener
import server/scenarios { checkpoint, connect_to, run_command, send_sigterm, start, write_bytes }
import /src/main { empty_edition, registry_port, token, with_both_addresses, with_no_server_yet }
import ./helpers/calls {
  append_request, expect_final_refusal, is_closed_within, send, sign_in, try_token,
}
import ./helpers/trees

with scenarios

test "the server announces both addresses, and a shutdown ends both" {
  with_both_addresses(() => {
    sign_in("registry")
    expect send("notary", "LATEST\n") == empty_edition
    since = checkpoint()
    send_sigterm()
    expect since.exit_codes() == [0]
    expect checkpoint().at - since.at < 1000
    expect is_closed_within("registry", 1s) and is_closed_within("notary", 1s)

    start([])
    expect since.output() == "listening on 127.0.0.1:8090\nregistry listening on 127.0.0.1:7000\n"
  })
}

test "a server that can't have both addresses announces neither, and exits with 1" {
  with_no_server_yet(() => {
    scenarios.listen_at("other program", 7001)
    (public, private) = each((8090, 7001), (7001, 7000))
    ended = run_command("--listen 127.0.0.1:{public} --listen-registry 127.0.0.1:{private}")
    expect ended.exit_code == 1 and ended.stdout == ""
  })
}

test "the registry can have both of its places, wherever it calls from" {
  with_both_addresses(() => {
    fake_net.at(each("127.0.0.1", "192.168.0.7", "8.8.4.4"))
    first = net.connect("127.0.0.1", registry_port)
    second = net.connect("127.0.0.1", registry_port)
    for socket in [first.id(), second.id()] {
      var connection = listener.wrap_outgoing(socket, 10s)
      connection.send("AUTH {token}\n")
      expect connection.read_line(100) == "OK"
    }

    expect try_token("8.8.8.8", token, registry_port) == "ERR busy"
    expect send("notary", "LATEST\n") == empty_edition
  })
}

test "the public address denies even the right token, and the registry's still needs one" {
  with_both_addresses(() => {
    attempt = each(token, "wrong")
    expect_final_refusal("notary", "AUTH {attempt}\n{append_request(0, ["fir"])}", "denied")
    for request in [append_request(0, ["fir"]), "AUTH wrong\n"] {
      connect_to("clerk", registry_port)
      expect_final_refusal("clerk", request, "denied")
    }

    expect send("registry", "LATEST\n") == empty_edition
  })
}

test "tries on the public address don't count against the registry, and tries on its own do" {
  with_both_addresses("short", () => {
    for n in 0..100 { expect try_token("8.8.4.4", "guess-{n}") == "ERR denied" }

    expect try_token("8.8.4.4", "short", registry_port) == "OK"
    for n in 0..30 {
      expect try_token("8.8.4.4", "guess-{n}", registry_port) == "ERR denied"
    }

    expect try_token("8.8.4.4", "guess", registry_port) == "ERR busy"
    expect try_token("8.8.4.4", "short") == "ERR denied"
  })
}

test "an append on the registry's address isn't cut off for being slow, but only for silence" {
  with_both_addresses(() => {
    sign_in("registry")
    for piece in ["APPEND 0 3\n", "3\n", "ash\n", "5\n", "birch\n", "5\n"] {
      expect write_bytes("registry", piece, 50s).end is :gave_up
    }

    expect send("registry", "cedar\nAPPEND 3 2\n") == trees.edition_3
    expect is_closed_within("registry", 62s)
  })
}
