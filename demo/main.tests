import server/scenarios { CommandResult, run_command, write_file }

const bogota: [u8] = embed "bogota.txt"
const miami: [u8] = embed "miami.txt"
const pedidos: [u8] = embed "pedidos.csv"

test "the first statement's evidence doesn't settle the second" with scenarios {
  scenarios.run(main, autostart: false, () => {
    write_file("bogota.txt", bogota)
    write_file("miami.txt", miami)
    expect run_command("bogota.txt miami.txt") == CommandResult {
      stdout: """
        bogota.txt
          71..78  COP 45500.00 (evidence at 151..162)
          111..117  COP 2000.00
          151..162  COP -8190.00
          It's written with a decimal_comma.
        miami.txt
          47..55  USD 1.25 or 1250.00 (no_evidence)
          73..79  USD 300.00
          Nothing shows what its dots and commas mean.

        """,
    }
  })
}

test "an export is only read by its titles with --tables" with scenarios {
  scenarios.run(main, autostart: false, () => {
    write_file("pedidos.csv", pedidos)
    expect not run_command("pedidos.csv").stdout.contains("column")
    expect run_command("--tables pedidos.csv") == CommandResult {
      stdout: """
        pedidos.csv
          45..53  [COP] 45000.00  column 3
          54..58  USD 1.50  column 4
          76..82  [COP] 12500.00 (evidence at 45..53)  column 3
          It's written with a decimal_dot.

        """,
    }
  })
}
