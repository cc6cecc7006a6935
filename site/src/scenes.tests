test "every scene can be laid out, and only the bare one has nothing to grow from" {
  for scene in Scene.all { expect scene.layout().defects.is_empty() == (scene == :bare) }
}
