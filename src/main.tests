// These tests run the real main on a simulated machine. Those in scenes/ do so too, with a file for
// each topic, and share the samples and the helpers that are here.
import server/scenarios { CommandResult, read_file, run_command }

pub const counts_csv = """
  table,school,category,count
  Reading,Alder,Below,3
  Reading,Alder,Meets,40
  Reading,Birch,Below,12
  Reading,Birch,Meets,55
  Maths,Alder,Entered,43
  """

pub const published = """
  Reading
  School      Below      Meets      Total
  ------  ---------  ---------  ---------
  Alder           *          *         43
  Birch           *          *         67
  ------  ---------  ---------  ---------
  Total          15         95        110
  * Not shown, to protect small groups.

  Maths
  School    Entered      Total
  ------  ---------  ---------
  Alder          43         43
  ------  ---------  ---------
  Total          43         43
  * Not shown, to protect small groups.

  """

pub const explained = """
  PRIVATE. This gives the hidden counts, so don't publish it.
  SHA-256 of the tables: 9a143a0f933ea8b57e1c361276a441509fd5b04cd319cb928bd793a79a6928f8

  Reading
    Compared with the old writer: 3 more stars, and no other change.
    Small counts:
      Alder / Below = 3
    Alder / Below is the only small count in its row. Hidden to protect it:
      Alder / Meets = 40
      Birch / Meets = 55
      Birch / Below = 12

  Maths
    Compared with the old writer: the same bytes.
    Nothing is hidden.

  """

pub const percents_csv = """
  table,school,category,percent
  Reading,Alder,Below,*
  Reading,Alder,Meets,*
  Reading,Birch,Below,*
  Reading,Birch,Meets,*
  Reading,Total,Below,13.6
  Reading,Total,Meets,86.4
  Maths,Alder,Entered,100.0
  Maths,Total,Entered,100.0

  """

pub const counts_by_sex = """
  table,school,category,count
  All,Alder,Below,12
  All,Alder,Meets,78
  All,Birch,Below,26
  All,Birch,Meets,105
  All,Cedar,Below,46
  All,Cedar,Meets,202
  Girls,Alder,Below,3
  Girls,Alder,Meets,40
  Girls,Birch,Below,12
  Girls,Birch,Meets,55
  Girls,Cedar,Below,21
  Girls,Cedar,Meets,104
  Boys,Alder,Below,9
  Boys,Alder,Meets,38
  Boys,Birch,Below,14
  Boys,Birch,Meets,50
  Boys,Cedar,Below,25
  Boys,Cedar,Meets,98
  """

pub const sums_by_sex = "table,by,part\nAll,sex,Girls\nAll,sex,Boys\n"

pub const command = "counts.csv --out tables.txt --explanation why.txt"
pub const with_sums = "{command} --sums sums.csv"
pub const with_percents = "{command} --percents percents.csv"

// Plays the scene on a machine that has these two files. Only `with_sums` names the second.
pub fn with_files(counted: Str = counts_csv, summed: Str = sums_by_sex, scene: fn()) {
  scenarios.run(
    main,
    autostart: false,
    files: [("counts.csv", counted), ("sums.csv", summed)],
    scene,
  )
}

pub fn refused(exit_code: Int, message: Str) -> CommandResult {
  CommandResult { exit_code, stderr: "school-results: {message}\n" }
}

pub const warned = CommandResult {
  stderr: "school-results: read the warnings in the explanation before you publish\n",
}

// How a run has to end if it saved this explanation.
pub fn result_for(why: Str) -> CommandResult {
  if why.contains("\n  Warning: ") { warned } else { CommandResult {} }
}

test "the tables and the explanation are saved" with scenarios {
  with_files(() => {
    expect run_command(command) == CommandResult {}
    expect read_file("tables.txt") == published
    expect read_file("why.txt") == explained
  })
}

test "stars that come in pairs get more if they have only one value" with scenarios {
  input = """
    table,school,category,count
    Science,Alder,Below,1
    Science,Alder,Meets,1
    Science,Alder,Exceeds,25
    Science,Birch,Below,2
    Science,Birch,Meets,4
    Science,Birch,Exceeds,30
    Science,Cedar,Below,8
    Science,Cedar,Meets,9
    Science,Cedar,Exceeds,10
    """
  with_files(input, () => {
    expect run_command(command) == CommandResult {}
    expect read_file("why.txt") == """
      PRIVATE. This gives the hidden counts, so don't publish it.
      SHA-256 of the tables: 016aeec5f86cb192c3bff9ed5587eef942218f2e1dff837f9a91b3ef39f89810

      Science
        Compared with the old writer: 2 more stars, and no other change.
        Small counts:
          Alder / Below = 1
          Alder / Meets = 1
          Birch / Below = 2
          Birch / Meets = 4
        Alder / Below has only one value that fits the totals. Hidden to protect it:
          Alder / Exceeds = 25
          Birch / Exceeds = 30

      """
  })
}

test "the percents are saved, and the other files stay the same" with scenarios {
  with_files(() => {
    expect run_command(with_percents) == CommandResult {}
    expect read_file("percents.csv") == percents_csv
    expect read_file("tables.txt") == published and read_file("why.txt") == explained
  })
}
