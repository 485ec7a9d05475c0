import ./drafts
import ./request { Count }

fn zeros(height: Size, width: Size) -> List<List<Count>> {
  List.filled(height, List.filled(width, 0))
}

fn table_of(height: Size, width: Size) -> Workload {
  of_table(request.decode(drafts.table(zeros(height, width)).line()))
}

fn set_of(parts: Size, height: Size, width: Size) -> Workload {
  of_set(set_request.decode(drafts.set(List.filled(parts, zeros(height, width))).line()))
}

test "each address has a tenant for each size of table and of set, and none of them is 0" {
  tables = [table_of(1, 1), table_of(5, 2), table_of(50, 2), table_of(500, 2), table_of(500, 100)]
  sets = [set_of(2, 1, 1), set_of(2, 5, 1), set_of(2, 50, 1), set_of(2, 500, 1), set_of(2, 500, 50)]
  var tenants = Set.of([0])
  for address in [0, 1, 2, Int.max_value()] {
    for at in 0..5 {
      expect tenants.add(tables[at].tenant(address)) and tenants.add(sets[at].tenant(address))
    }
  }
}

test "tables whose sizes have as many digits wait in the same queue" {
  expect table_of(5, 2).queue == table_of(9, 11).queue
}
