// Asks warehouses to describe the files that waiting jobs have booked.
import ./credits { Ledger }
import ./inquiries { Want }
import ./job { Job }
import ./links { Links }
import ./state { JobNumber }

pub fn issue(edit ledger: Ledger, links: Links, jobs: Map<JobNumber, Job>) {
  warehouses = links.numbers()
  var wants = List.filled_by(links.warehouses.size, _ => List<Want>())
  for number, job in jobs {
    for file, transfer in job.transfers {
      if transfer.is_described() { continue }
      warehouse = warehouses.get(transfer.entry.warehouse) else continue  // It has been removed.
      copy_key = (number, file, transfer.bad_copies)
      wants[warehouse].push(Want { copy_key, name: transfer.entry.name })
    }
  }

  for warehouse, wanted in wants { ledger.ask_for(warehouse, wanted) }
}
