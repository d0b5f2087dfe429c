// Makes and decodes JPEGs with libjpeg, for cut_jpeg.py.
//   jpeg_tool make baseline|progressive SIDE RESTART_INTERVAL
//     prints a square photograph of noise
//   jpeg_tool show FILE...
//     prints a line for each file: a hash of its pixels, or "refused"
#include <setjmp.h>
#include <stdint.h>
#include <stdio.h>
#include <stdlib.h>
#include <string.h>

#include <jpeglib.h>

static jmp_buf on_refusal;

static void refuse(j_common_ptr jpeg) { longjmp(on_refusal, 1); }
static void ignore_warning(j_common_ptr jpeg) {}

static void make(int is_progressive, int side, int restart_interval) {
  struct jpeg_error_mgr errors;
  struct jpeg_compress_struct jpeg = {.err = jpeg_std_error(&errors)};
  jpeg_create_compress(&jpeg);
  jpeg_stdio_dest(&jpeg, stdout);
  jpeg.image_width = side;
  jpeg.image_height = side;
  jpeg.input_components = 3;
  jpeg.in_color_space = JCS_RGB;
  jpeg_set_defaults(&jpeg);
  jpeg_set_quality(&jpeg, 98, TRUE);  // Long codes give the pixel data plenty of 0xff bytes.
  jpeg.restart_interval = restart_interval;
  if (is_progressive) jpeg_simple_progression(&jpeg);

  jpeg_start_compress(&jpeg, TRUE);
  JSAMPLE pixels[3 * side];
  JSAMPROW row = pixels;
  while (jpeg.next_scanline < side) {
    for (int at = 0; at < 3 * side; at++) pixels[at] = rand();
    jpeg_write_scanlines(&jpeg, &row, 1);
  }

  jpeg_finish_compress(&jpeg);
}

static void show(FILE *file) {
  struct jpeg_error_mgr errors;
  struct jpeg_decompress_struct jpeg = {.err = jpeg_std_error(&errors)};
  errors.error_exit = refuse;
  errors.output_message = ignore_warning;
  jpeg_create_decompress(&jpeg);
  if (setjmp(on_refusal)) {
    puts("refused");
  } else {
    jpeg_stdio_src(&jpeg, file);
    jpeg_read_header(&jpeg, TRUE);
    jpeg_start_decompress(&jpeg);
    int size = jpeg.output_width * jpeg.output_components;
    JSAMPARRAY rows = jpeg.mem->alloc_sarray((j_common_ptr)&jpeg, JPOOL_IMAGE, size, 1);
    uint64_t hash = 0;
    while (jpeg.output_scanline < jpeg.output_height) {
      jpeg_read_scanlines(&jpeg, rows, 1);
      for (int at = 0; at < size; at++) hash = (hash ^ rows[0][at]) * 0x100000001b3;
    }

    jpeg_finish_decompress(&jpeg);
    printf("%llx\n", (unsigned long long)hash);
  }

  jpeg_destroy_decompress(&jpeg);
}

int main(int count, char **arguments) {
  if (strcmp(arguments[1], "make") == 0) {
    make(strcmp(arguments[2], "progressive") == 0, atoi(arguments[3]), atoi(arguments[4]));
    return 0;
  }

  for (int at = 2; at < count; at++) {
    FILE *file = fopen(arguments[at], "rb");
    if (file == NULL) return 1;
    show(file);
    fclose(file);
  }
}
