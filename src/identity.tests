type Relation = same | first_covers | may_be_same | different

fn relation(first: Str, second: Str) -> Relation {
  (a, b) = (identity_of(first), identity_of(second))
  if not may_be_same(a, b) { return :different }

  expect fingerprint(a) == fingerprint(b)
  if not covers(a, b) { :may_be_same } else if covers(b, a) { :same } else { :first_covers }
}

test relation {
  "أِمَام", "أمَام"               => :may_be_same
  "أَمَام", "إِمَام"               => :different
  "نُور", "نُوْر"                 => :same
  "مُوَسَى", "مُوسَى"               => :may_be_same
  "مُحَمَّد عَلِي", "مُحَمَّدٌ عَلِيٌّ"       => :same
  "إِبْرَاهِيم", "إبْرَاهِيم"         => :same
  "أَحْمَد", "اَحْمَد"               => :same
  "الرَّحْمَٰن", "اَلْرَحْمَن"           => :same
  "محمد الخطيب", "مُحَمَّد الْخَطِيب" => :first_covers
  "الياس", "إِلْيَاس"             => :first_covers
  "عبد الله", "عَبْدُ اللّٰهِ"       => :first_covers
  "حَسَن", "حسن"                 => :may_be_same
  "حَسن", "حسَن"                 => :may_be_same
  "حَسَن", "حُسْن"                 => :different
  "حَسَن", "حَسَّن"                 => :different
  "حَسَن", "حَسَن حَسَن"             => :different
  "أمام", "إمام"               => :may_be_same
  "سَأَل", "سَال"                 => :different
}
