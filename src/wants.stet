// Asks warehouses to describe the files that waiting jobs have booked.
import ./credits { Ledger }
import ./inquiries { Want }
import ./job { Job }
import ./keys { copy_key_of, JobNumber }
import ./links { Links }

pub fn issue(edit ledger: Ledger, links: Links, jobs: Map<JobNumber, Job>) {
  warehouses = links.numbers()
  var wants = List.filled_by(links.warehouses.size, _ => List<Want>())
  for number, job in jobs {
    for file, transfer in job.transfers {
      if transfer.is_described() { continue }
      warehouse = warehouses.get(transfer.entry.warehouse) else continue  // It has been removed.
      copy_key = copy_key_of(number, job, file)
      wants[warehouse].push(Want { copy_key, name: transfer.entry.name })
    }
  }

  for warehouse, wanted in wants { ledger.ask_for(warehouse, wanted) }
}
