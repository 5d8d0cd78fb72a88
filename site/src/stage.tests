import test_tabs { open_tab }
import ./testing/viewer { Viewer }

with test_tabs

test "a browser with no GPU is told so" {
  expect open_tab("/").is_visible("This page needs a browser that has WebGPU.")
}

test "a press melts a band, which follows a drag and outlasts the loss of the GPU" {
  set_time_limit(5m)
  viewer = Viewer()
  viewer.press_at(80.0)
  viewer.look_after(1s)
  expect viewer.sees_melt(80.0) and not viewer.sees_melt(100.0)

  viewer.point_at(100.0)
  viewer.tab.lose_gpu(missing_for: 1s)
  viewer.look_after(5s)
  expect viewer.sees_melt(100.0) and not viewer.sees_melt(80.0)
}
