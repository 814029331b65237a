function backUp(files, folder) {
  var question = "Copy " + files.length + " files to " + folder + "?";
  if (!confirm(question)) return;

  var mode = getSetting("verify") ? "Careful" : "Quick";
  statusBar.setText("Mode: " + mode);
  for (var i = 0; i < files.length; i++) {
    log("copying " + files[i]);
    statusBar.setText(i + 1 + " of " + files.length);
    copyFile(files[i], folder, mode == "Careful");
  }

  addButton("closeButton", "Close");
}
