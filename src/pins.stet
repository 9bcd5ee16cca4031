// Which worker has been asked for as an endpoint's master.
import ./graph { Endpoint }
import ./plan { WorkerId }

// Pins an endpoint to a worker, or unpins it if there's no worker.
pub data Pin { endpoint: Endpoint, worker: WorkerId? }
