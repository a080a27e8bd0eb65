// A store that isn't there, or whose file is damaged.
import server/scenarios { read_file_bytes, run_command, write_file }
import /src/main {
  damage_last_site, damaged, no_store, portfolio, quoted, store_bytes, town, with_store,
}
import /src/site_csv
import ./changes { change_files }

test "a missing or damaged store gives no answer" with scenarios {
  with_store(town, change_files, () => {
    expect run_command("elsewhere " + each("list", "remove barn")) == no_store()
    saved = store_bytes()
    write_file("db/sites", saved[..saved.size - 1])
    for command in ["list", "load changes.csv", "remove barn", "worst --width 1 --height 1"] {
      expect run_command("db {command}") == damaged()
    }
  })
}

test "a quote needs a store, and doesn't make one" with scenarios {
  long = site_csv.header + List.filled_by(500, index => "{index},0,0,1,\n").join("")
  options = each("", "--limit 0 --accept")
  with_store(portfolio, () => {
    expect run_command("elsewhere quote - --width 1 --height 1 --memory 64K {options}", input: long)
      == no_store()
    expect read_file_bytes("elsewhere/sites") is none
  })
}

test "a damaged store gives no quote, whatever the offer and the kinds" with scenarios {
  options = each("", "--limit 0 --accept") + each("", " --kind mill", " --kind castle")
  with_store(portfolio, () => {
    damage_last_site()
    expect quoted(options, each("", "p,5,5,50,mill\n")) == damaged()
  })
}
