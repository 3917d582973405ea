import ./protection { protect }
import ./source

// Takes the lines of COUNTS, and returns those of the percents, both without their header.
fn percents_of(lines: Str) -> Text {
  tables = source.read_tables("table,school,category,count\n{lines}")
  text = document(tables.map(counted => protect(counted).public))
  text.strip_prefix("table,school,category,percent\n") else panic("the header comes first")
}

test "halves round up, and a row with no students has no percents" {
  counted = """
    Math,Alder,Below,5
    Math,Alder,Meets,75
    Math,Alder,Exceeds,0
    Math,Birch,Below,7
    Math,Birch,Meets,7
    Math,Birch,Exceeds,7
    Math,Cedar,Below,0
    Math,Cedar,Meets,0
    Math,Cedar,Exceeds,0
    Math,Dogwood,Below,0
    Math,Dogwood,Meets,30
    Math,Dogwood,Exceeds,0
    Math,Elm,Below,23
    Math,Elm,Meets,57
    Math,Elm,Exceeds,1920
    """
  expect percents_of(counted) == """
    Math,Alder,Below,6.3
    Math,Alder,Meets,93.8
    Math,Alder,Exceeds,0.0
    Math,Birch,Below,33.3
    Math,Birch,Meets,33.3
    Math,Birch,Exceeds,33.3
    Math,Cedar,Below,
    Math,Cedar,Meets,
    Math,Cedar,Exceeds,
    Math,Dogwood,Below,0.0
    Math,Dogwood,Meets,100.0
    Math,Dogwood,Exceeds,0.0
    Math,Elm,Below,1.2
    Math,Elm,Meets,2.9
    Math,Elm,Exceeds,96.0
    Math,Total,Below,1.6
    Math,Total,Meets,7.9
    Math,Total,Exceeds,90.4

    """
}

test "commas and quotes are quoted, and the largest total fits" {
  counted = """
    "Reading, grade 3","St. Mary's, East",Meets,30
    "Reading, grade 3","St. Mary's, East",Below,10
    "Reading, grade 3","The ""Hill"" School",Meets,45
    "Reading, grade 3","The ""Hill"" School",Below,15
    State,École,Below,5
    State,École,Meets,999999994
    """
  expect percents_of(counted) == """
    "Reading, grade 3","St. Mary's, East",Meets,75.0
    "Reading, grade 3","St. Mary's, East",Below,25.0
    "Reading, grade 3","The ""Hill"" School",Meets,75.0
    "Reading, grade 3","The ""Hill"" School",Below,25.0
    "Reading, grade 3",Total,Meets,75.0
    "Reading, grade 3",Total,Below,25.0
    State,École,Below,0.0
    State,École,Meets,100.0
    State,Total,Below,0.0
    State,Total,Meets,100.0

    """
}

test "any name is quoted for a comma or a quote, and for nothing else" {
  name = each(`"a,b"`, `"""a"`, "\u{feff}a", "=1+1", "a; b's", "*")
  expect percents_of("{name},{name},{name},9")
    == "{name},{name},{name},100.0\n{name},Total,{name},100.0\n"
}

// 30 is 30.9% of 97 alone, which would leave 250 - 150 - 97 = 3 students at Elm.
test "a percent doesn't give away a hidden total" {
  counted = """
    Reading,Elm,Below,2
    Reading,Elm,Meets,1
    Reading,Elm,Exceeds,0
    Reading,Birch,Below,12
    Reading,Birch,Meets,55
    Reading,Birch,Exceeds,30
    Reading,Cedar,Below,40
    Reading,Cedar,Meets,90
    Reading,Cedar,Exceeds,20
    """
  expect percents_of(counted) == """
    Reading,Elm,Below,*
    Reading,Elm,Meets,*
    Reading,Elm,Exceeds,0.0
    Reading,Birch,Below,*
    Reading,Birch,Meets,*
    Reading,Birch,Exceeds,*
    Reading,Cedar,Below,26.7
    Reading,Cedar,Meets,60.0
    Reading,Cedar,Exceeds,13.3
    Reading,Total,Below,21.6
    Reading,Total,Meets,58.4
    Reading,Total,Exceeds,20.0

    """
}
