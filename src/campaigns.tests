fn nested() -> Catalog {
  var catalog = Catalog {}
  catalog.add_folder("soda", "/jobs/fizz")
  catalog.add_folder("diet", "/jobs/fizz/diet")
  catalog
}

test "a path belongs to the innermost project folder around it" {
  expect nested().project_of("/jobs/fizz")?.campaign == "soda"
  expect nested().project_of("/jobs/fizz/a/b.blend")?.campaign == "soda"
  expect nested().project_of("/jobs/fizz/diet/b.blend")
    == Project { folder: "/jobs/fizz/diet", campaign: "diet" }
}

test "a name that only begins like a project folder's is outside it" {
  expect nested().project_of(each("/jobs/fizzy/a", "/jobs", "/", "", "jobs/fizz")) is none
}

test "a folder has to be spelled as the kernel would" {
  var catalog = Catalog {}
  expect catalog.add_folder(
    "soda",
    each("/", "", "jobs", "/a/../b", "/a//b", "/a/./b"),
  ) fails Refusal { .. }
}
