// Finds the browser's GPU.
import gpu

pub type GpuStatus = sought | found | missing

// A browser may take its GPU away, as after a long sleep, and then have none for a while.
pub helper gpu_search() {
  pub var status = GpuStatus.sought

  task search {
    loop {
      if await gpu.start() {
        @status = :found
        await gpu.lost()
        @status = :sought
      } else {
        @status = :missing
      }

      await sleep(2s)
    }
  }
}
