import unittest

import shop


class ShopTest(unittest.TestCase):
    def test_large_orders_ship_free(self):
        self.assertEqual(shop.shipping(9000), 0)

    def test_small_orders_pay(self):
        self.assertTrue(shop.shipping(100))

    def test_boxes(self):
        self.assertEqual(shop.boxes_needed(7, 6), 2)
        self.assertEqual(shop.boxes_needed(6, 6), 1)

    def test_refund(self):
        self.assertEqual(shop.refund(1000, False), 400)
