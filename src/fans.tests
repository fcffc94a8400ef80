import ./obj

// Plans don't depend on positions, so every vertex is at the origin.
fn with_faces(faces: Str) -> Model {
  obj.parse("v 0 0 0\n".repeat(7) + faces.split(',').map(face => "f {face}\n").join("")).model
}

fn plan_first_into_second(faces: Str) -> Plan? {
  model = with_faces(faces)
  Fans.of(model).plan(Mesh.of(model), 0, 1)
}

const tent = "4 5 1, 3 1 2, 5 2 1, 1 3 4"

test "a plan goes counterclockwise from the parent" {
  plan = plan_first_into_second(tent) else panic("no plan")
  expect plan.rim == [2, 3, 4] and plan.new_neighbors() == [3]
  expect plan.split.first == Wing { id: 1, corner: 1 }
  expect plan.split.moved == [3, 0]
  expect plan.split.last == Wing { id: 2, corner: 2 }
}

test "the fans follow a collapse" {
  var fans = Fans.of(with_faces(tent))
  fans.apply(
    plan_first_into_second(tent) else panic("no plan"),
    proof_only(Mesh.of(with_faces(tent))),
  )
  expect fans.by_vertex[..5].map(fan => fan.sorted()) == [[], [0, 3], [3], [0, 3], [0]]
  expect fans.edges == Fans.of(with_faces("4 5 2, 2 3 4")).edges
}

table Unsafe     | faces: Str {
  open_fan       | "1 2 3, 1 3 4, 1 4 5"
  two_faces      | "1 2 3, 1 3 2"
  tetrahedron    | "1 2 3, 1 3 4, 1 4 2, 4 3 2"
  doubled_edge   | "1 2 3, 1 3 4, 1 4 5, 1 5 2, 2 4 6"
  hourglass      | "1 2 3, 1 3 4, 1 4 2, 1 5 6, 1 6 7, 1 7 5"
  fin            | "1 2 3, 1 3 4, 1 4 2, 1 3 5"
  repeated_face  | "1 2 3, 1 3 4, 1 4 2, 1 3 4"
  repeats_corner | "1 2 3, 1 3 1, 1 1 4, 1 4 2"
  reversed_face  | "1 2 3, 1 4 3, 1 4 2"
  not_neighbors  | "1 3 4, 1 4 5, 1 5 3"
}

test "there's no plan that would change how the surface is connected" {
  expect plan_first_into_second("1 2 3, 1 3 4, 1 4 2") is not none
  expect plan_first_into_second(each(Unsafe.all).faces) is none
}
