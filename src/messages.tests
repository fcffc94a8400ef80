test added_backs {
  0    => "added 0 back faces"
  1    => "added 1 back face"
  1200 => "added 1200 back faces"
}
