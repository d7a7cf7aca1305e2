// What the commands say of a file that could hide a container. See ../sheets.tests for the rest.
import server/scenarios { CommandResult, read_file, run_command, write_file }
import ./helpers {
  said, saved_plan, stopped, with_example_voyage, with_sheets, with_voyage, write_change,
}

test "a no-break space doesn't get a container aboard twice" with scenarios {
  with_voyage(() => {
    write_change("again", "add,A\u{a0},Oslo,Brest,1,0,0")
    expect run_command("v draft again --as ann").exit_code == 2
    expect run_command("v status").stdout.ends_with("No drafts are open.\n")
  })
}

test "ditto marks hide no container" with scenarios {
  with_voyage(() => {
    write_file(
      "ditto.csv",
      """
        action,container,from,to,weight,forward,starboard,note
        add,R1,Oslo,Brest,6,0,0,reefer
        add,R2,Oslo,Brest,6,0,0,"
        add,R3,Oslo,Brest,50,0,0,"

        """,
    )

    before = saved_plan()
    result = run_command(each("v draft ditto.csv --as ann", "w init limits.csv ditto.csv"))
    expect result.exit_code == 2 and result.stdout == "" and result.stderr.ends_with("on line 3\n")
    expect saved_plan() == before and read_file("w/plan.json") is none
  })
}

test "ditto marks are reported, unless they're quoted, and then every row counts" with scenarios {
  with_example_voyage(() => {
    ditto = """
      action,container,from,to,weight,forward,starboard,note
      add,R1,Oslo,Brest,6,0,0,"reefer, frozen"
      add,R2,Oslo,Brest,6,0,0,DITTO
      add,R3,Oslo,Brest,50,0,0,DITTO

      """

    write_file("ditto.csv", ditto.replace("DITTO", `"`))
    expect run_command("v draft ditto.csv --as ann")
      == stopped(2, "ditto.csv: a quoted cell has a line break in it, on line 3")
    write_file("quoted.csv", ditto.replace("DITTO", `""""`))
    expect run_command("v draft quoted.csv --as ann") == said(
      "Refused.\n  the weight from Oslo to Brest would be 150 t, and has to be 0 to 100 t",
      exit_code: 3,
    )
  })
}

test "a session reports ditto marks in a middle column, and goes on" with scenarios {
  with_example_voyage(() => {
    write_change("move.csv", "remove,STEEL1,,,,,\nadd,STEEL1,Oslo,Brest,40,5,-1")
    write_file(
      "middle.csv",
      """
        action,container,note,from,to,weight,forward,starboard
        add,R1,",Oslo,Brest,50,0,0
        add,R2,",Oslo,Brest,1,0,0

        """,
    )

    session = run_command("v hold move.csv --as bob", input: "amend middle.csv\ncommit\n")
    expect session.stderr.contains("middle.csv: a quoted cell has a line break in it, on line 2\n")
    expect CommandResult { ..session, stderr: "" }
      == said("Granted as draft 1.\nDraft 1 is committed.")
  })
}

test "a note of two lines in the first cargo is reported" with scenarios {
  with_sheets(() => {
    write_file(
      "noted.csv",
      "container,from,to,weight,forward,starboard,note\r\n"
        + "FISH1,Oslo,Cadiz,24.5,-8,1.2,\"keep cold\r\nand dry\"\r\n",
    )

    expect run_command("w init limits.csv noted.csv")
      == stopped(2, "noted.csv: a quoted cell has a line break in it, on line 2")
  })
}
