// Whether the garden can be drawn. While it can't, nothing may change it.
import gpu

// This is none until the browser has answered.
pub var has_gpu: Bool? = none

pub live is_shown = @has_gpu == true

// A browser may take its GPU away, as after a long sleep, and then have none for a while.
task find_gpu {
  loop {
    @has_gpu = await gpu.start()
    if @is_shown {
      await gpu.lost()
      @has_gpu = none
    }

    await sleep(2s)
  }
}
