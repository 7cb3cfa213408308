// Whether the garden can be drawn. While it can't, nothing may change it.
import gpu

// A test that needs no picture can stand in for the GPU, which is slow to start in software.
pub port Display {
  find() within forever -> found | missing
  next_frame() within forever -> at(F64)
  wait_for_loss() within forever -> lost
}

pub data WebGpu {}

pub WebGpu is Display {
  fn find(self) -> Display.find {
    if await gpu.start() { :found } else { :missing }
  }

  fn next_frame(self) -> Display.next_frame { :at(await Window.next_frame()) }

  fn wait_for_loss(self) -> Display.wait_for_loss {
    await gpu.lost()
    :lost
  }
}

// This is none until the browser has answered.
pub var has_gpu: Bool? = none

pub live is_shown = @has_gpu == true

// A browser may take its GPU away, as after a long sleep, and then have none for a while.
task find_gpu {
  loop {
    @has_gpu = (await Display.find()) is :found
    if @is_shown {
      :lost = await Display.wait_for_loss() else return
      @has_gpu = none
    }

    await sleep(2s)
  }
}
