// Uploading, listing and downloading files.
import server/scenarios
import ../main { add_class, file_path, link, place, reject, upload, with_server }

test "a clear file is linked, and a doubtful one is held with its evidence" with scenarios {
  with_server(() => {
    officer = add_class()
    clear = upload(officer, "sharma_rahul FINAL.pdf")
    expect clear.status() == 201 and clear.text_at("student.roll") == "21CS001"
    held = upload(officer, "21CS001 Priya Nair.pdf")

    review = officer.get("/colleges/nitt/files?status=review")
    expect review.int_at("files.size") == 1
    expect review.text_at("files.0.doubt") == "roll_contradicts_name"
    expect review.text_at("files.0.candidates.0.name") == "Priya Nair"
    expect review.text_at("files.0.candidates.1.evidence.0.kind") == "roll"

    content = officer.get("{file_path(held)}/content")
    expect content.body == "21CS001 Priya Nair.pdf"
      and content.header("content-type") == "application/pdf"
    expect officer.delete(file_path(held)).status() == 204
    expect officer.get(file_path(held)).status() == 404
  })
}

test "a file that's sent again is kept once, and an empty one is refused" with scenarios {
  with_server(() => {
    officer = add_class()
    (first, again) = (upload(officer, "cv.pdf"), upload(officer, "cv.pdf"))
    expect again.status() == 200 and again.text_at("id") == first.text_at("id")
    expect upload(officer, "cv.pdf", content: "someone else's").status() == 201
    expect upload(officer, "cv.pdf", content: "").status() == 400
    expect upload(officer, " ").status() == 400
    expect officer.get("/colleges/nitt/files").int_at("files.size") == 2
  })
}

test "a file that's deleted and sent again is new, and has no decision" with scenarios {
  with_server(() => {
    officer = add_class("21CS001,Rahul Sharma")
    path = file_path(upload(officer, "Rahul Sharma.pdf"))
    expect reject(officer, path).text_at("decision.action") == "reject"
    expect officer.delete(path).status() == 204

    again = upload(officer, "Rahul Sharma.pdf")
    expect again.status() == 201 and file_path(again) != path
    expect not again.contains("decision") and place(again) == "21CS001"
  })
}

test "a filename has at most 255 bytes" with scenarios {
  with_server(() => {
    officer = add_class()
    expect upload(officer, "a".repeat(255)).status() == 201
    expect upload(officer, "a".repeat(256)).status() == 400
  })
}

test "a file is never sent as a type that a browser would run" with scenarios {
  filename = each("21CS001.html", "21CS001.svg", "21CS001.pdf.html", "21CS001")
  with_server(() => {
    officer = add_class()
    path = file_path(upload(officer, filename, content: "<script></script>"))
    _ = link(officer, path, "21CS001")
    for download in ["{path}/content", "/colleges/nitt/resumes/21CS001"] {
      expect officer.get(download).header("content-type") == "application/octet-stream"
    }
  })
}

test "pages of files and of resumes skip nothing and repeat nothing" with scenarios {
  (route, field, expected) = each(
    ("files?status=linked&", "filename", "Rahul Sharma.pdf, Priya Menon.pdf"),
    ("resumes?", "name", "Rahul Sharma, Priya Menon"),
  )

  with_server(() => {
    officer = add_class()
    for name in ["Rahul Sharma.pdf", "Priya.pdf", "Priya Menon.pdf"] { _ = upload(officer, name) }

    (list, _) = route.cut('?')
    var seen = List<Text>(), from = ""
    for _ in 0..4 {
      page = officer.get("/colleges/nitt/{route}limit=1&from={from}")
      for at in 0..page.int_at("{list}.size") { seen.push(page.text_at("{list}.{at}.{field}")) }
      if page.json_at("next") == "null" { break }
      from = page.text_at("next")
    }

    expect seen.join(", ") == expected
  })
}
