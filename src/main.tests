import server/scenarios { CommandResult, run_command }

const shop: Str = embed "../examples/shop.cutover"

fn with_tool(scene: fn()) {
  scenarios.run(main, autostart: false, files: [("shop", shop)], scene)
}

const shop_plan = """
  5 functions in 3 groups

  Group 1: place_order, ship_order, restock
    Tables that move with it
      orders     written by place_order; needed current by ship_order
      stock      written by place_order, restock
      shipments  written by ship_order
    Other tables that it reads
      prices     read by place_order; moves with group 2, so it may lag
      customers  read by place_order; moves with group 3, so it may lag

  Group 2: set_price
    Tables that move with it
      prices  written by set_price

  Group 3: edit_address
    Tables that move with it
      customers  written by edit_address
    Other tables that it reads
      pin_codes  read by edit_address; never written

  """

test "plan explains each group" with scenarios {
  with_tool(() => {
    expect run_command("plan shop") == CommandResult { stdout: shop_plan }
    expect run_command("plan -", input: "") == CommandResult { stdout: "0 functions in 0 groups\n" }
  })
}

test "a bad command line, file or script exits with 2" with scenarios {
  with_tool(() => {
    expect run_command("plan").exit_code == 2
    expect run_command("plan x")
      == CommandResult { exit_code: 2, stderr: "cutover: \"x\": no such file or folder\n" }
    expect run_command("plan -", input: "\nat 1s move f")
      == CommandResult { exit_code: 2, stderr: "cutover: line 2: there's no function 'f'\n" }
  })
}
